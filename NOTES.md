# Notes

## Open questions
- **Should a removal be copied?** The spec doesn't say. The other app's code may still use the entry, so today a removal is listed as a conflict until the entry is removed from both, or put back.
- **Should a change of arguments be copied?** A message that asks for an argument that the code doesn't pass can crash the app. So today it's listed as a conflict until the other app's English entry takes the same arguments.
- **Are plurals and string arrays wording?** Today only single strings are kept in step. The rest are left as they are.

## Rules that must always hold
1. Wording that was changed differently on both sides is never overwritten.
2. A message that's converted there and back keeps its letters, tone marks and argument positions.
3. A second run straight after a sync changes nothing.
4. An edit that's made on one side reaches the other, or else is in the conflict list.
5. A sync never gives an app a message whose arguments its code doesn't pass.
6. A sync removes no entry, and changes no entry but those that it copies to.
7. A damaged file or an interrupted run loses nobody's wording.
