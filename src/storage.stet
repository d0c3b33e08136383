// Keeps the ledger in one file, which is replaced whole or not at all.
import bytes
import io
import ./ledgers { Ledger }
import ./problems { Problem }

pub fn create(path: Path, ledger: Ledger) {
  io.save_new(path, bytes.encode(ledger)) catch io.Error { reason: :exists, .. } {
    fail Problem { message: "{path} already exists" }
  }
}

pub fn load(path: Path) -> Ledger {
  decode(path, io.read(path) catch io.Error { reason: :missing, .. } { fail missing(path) })
}

// Other runs wait for their turn, and nothing is saved if `apply` fails. Returns what it returned.
pub fn change<E>(path: Path, apply: readonly fn(edit Ledger) -> Text fails E) -> Text {
  var message = ""
  io.update(path, contents => {
    var ledger = decode(path, contents else fail missing(path))
    message = apply(edit ledger)
    bytes.encode(ledger)
  })

  message
}

fn decode(path: Path, saved: [u8]) -> Ledger {
  var ledger = bytes.try_decode<Ledger>(saved)
    else fail Problem { message: "{path} is damaged, or isn't a ledger" }
  ledger.refresh_keys()
  ledger
}

fn missing(path: Path) -> Problem {
  Problem { message: "there's no ledger at {path}. Start one with init, or name one with --ledger" }
}
