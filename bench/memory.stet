// Checks one case's peak memory, which is the process's. test/peak_memory.sh runs each in turn.

import gammacounts { Counts }
import unix

const full_size = 3000 * 16_384
const megabyte = 1_000_000

data Failed { reason: Text }

Failed is Shown {
  fn text(self) -> Text { @reason }
}

fn main() {
  match Env.args().map(arg => arg.utf8_lossy()).join(" ") {
    "pack below_1000" => check_one_enormous(1000, [10, 24], 77 * megabyte)
    "pack below_8" => check_one_enormous(8, [3, 31], 34 * megabyte)
    else => fail Failed { reason: "there's no such case" }
  }
}

fn check_one_enormous(modulus: Int, widths: [Int], limit: Int) {
  var plain = List.filled_by(full_size, channel => u64(channel % modulus))
  plain[1_000_000] = 9_000_000_000
  before = peak_memory()
  run = gammacounts.pack(plain)
  check_rise(peak_memory() - before, limit, run)
  check(run.chunk_widths() == widths, "the widths are wrong")
  check(
    run.get_many([999_999, 1_000_000, 1_000_001]) == [u64(modulus - 1), 9_000_000_000, 1],
    "a count is wrong",
  )
  check(run.get_spectrum(0) == plain, "a count is wrong")
}

fn check_rise(bytes: Int, limit: Int, run: Counts) {
  usage = "{bytes.with_commas()} of {limit.with_commas()} bytes, for widths {run.chunk_widths()}"
  check(bytes <= limit, usage)
  Console.print(usage)
}

fn peak_memory() -> Int {
  :ok(_, _, bytes) = Process.resource_usage() else fail Failed { reason: "can't measure memory" }
  bytes
}

fn check(holds: Bool, reason: Str) {
  if not holds { fail Failed { reason } }
}
