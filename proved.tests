const readme: [u8] = embed "README.md"
const source: [u8] = embed "proved/tries.stet"

// Returns the lines of `try_inlining`'s body, without those that are blank or only for the prover.
fn steps_of_try(file: [u8]) -> List<Text> {
  lines = file.utf8_lossy().lines().map(line => copy line)
  head = lines.find_where(line => line.contains("fn try_inlining")) else panic("it's missing")
  var steps = List<Text>(), is_in_body = false
  for line in lines[head..] {
    if line == "}" { break }
    (word, _) = line.trim().cut(' ')
    if is_in_body and word is not "" | "claim" | "invariant" | "proof" | "spec" {
      steps.push(line.replace("<L>", "<Instruction>"))
    }

    if line.ends_with("\{") { is_in_body = true }
  }

  steps
}

test "the try that the README shows is the one that's proved and tested" {
  expect not steps_of_try(readme).is_empty() and steps_of_try(readme) == steps_of_try(source)
}
