// A broken copy can leave zero bytes in place of lines, where they'd pass for a note or a comment.
import ./mistake { Mistake }

pub fn check(bytes: [u8]) {
  at = bytes.find(0) else return
  fail Mistake {
    line: 1 + bytes[..at].count(byte => byte == '\n'),
    message: "the file has a zero byte, so it's damaged or has to be saved as UTF-8",
  }
}
