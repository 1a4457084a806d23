// Keeps the README's examples in step with the programs in demo/.

const readme: [u8] = embed "../../README.md"

// A user imports the package by the name that they gave it, so only that line differs.
pub fn expect_in_readme(source: [u8], output: Str) {
  program = source.utf8_lossy().replace("import envyfree", "import fair/envyfree")
  expect readme.contains("```stet\n{program}```\n\nThat prints:\n\n```text\n{output}```")
}
