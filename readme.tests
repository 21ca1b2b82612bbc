// Keeps README.md true to the code. test/readme.sh runs its examples.

const readme: [u8] = embed "README.md"
const tries: [u8] = embed "proved/tries.stet"
const store_tests: [u8] = embed "stores.tests"

// Returns the lines of a function's body, without those that are blank or only for the prover.
fn steps_of(name: Str, file: [u8]) -> List<Text> {
  lines = file.utf8_lossy().lines().map(line => copy line)
  head = lines.find_where(line => line.contains("fn {name}")) else panic("it's missing")
  var steps = List<Text>(), is_in_body = false
  for line in lines[head..] {
    if line == "}" { break }
    (word, _) = line.trim().cut(' ')
    if is_in_body and word is not "" | "claim" | "invariant" | "proof" | "spec" {
      steps.push(line.replace("<L>", "<Instruction>"))
    }

    if line.ends_with("\{") { is_in_body = true }
  }

  steps
}

test "the try that the README shows is the one that's proved and tested" {
  steps = steps_of("try_inlining", readme)
  expect not steps.is_empty() and steps == steps_of("try_inlining", tries)
}

test "the pass that the README shows is the one that's tested" {
  steps = steps_of("run_pass", readme)
  expect not steps.is_empty() and steps == steps_of("run_pass", store_tests)
}
