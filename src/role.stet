// What a language is to the others. English is the original. A translation is checked against it,
// and so comes with the English that it needs: a whole edition's, or one pair's.
pub type Role<T> = original | translation(english: T)
