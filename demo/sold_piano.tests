import system { FakeLog, FakeStdout }

const readme: [u8] = embed "../README.md"
const source: [u8] = embed "sold_piano.stet"

test "the README shows this program, and what it prints" {
  var stdout = FakeStdout.new()
  code = with Console = edit stdout, Log = FakeLog.new() { main() }
  expect code == 0
  expect readme.contains(
    "```stet\n{source.utf8_lossy().replace("import envyfree", "import fair/envyfree")}```"
  )
  expect readme.contains("```text\n{stdout.out.utf8_lossy().trim_end()}\n```")
}
