// Tells whether a file's bytes have changed, without keeping them.
import codec
import sha256

// These are saved in state.json and in the names of replaced files, so the form can't change.
pub fn digest(bytes: [u8]) -> Text { codec.hex(sha256.sha256(bytes)) }
