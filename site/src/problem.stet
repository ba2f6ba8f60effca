// Why a file or a correction is refused, in words for the person who gave it.
pub data Problem { message: Text }
