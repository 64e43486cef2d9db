// Why a run stops before it has saved anything. The message names the file, and is for the user.
pub data BadFile { message: Text }
