// The tests of whole runs are in end_to_end/, with a file for each subject. The dumps for
// end_to_end/SUBJECT.tests are in testdata/SUBJECT/, in a folder that's named for the case. A test
// that needs nothing special uses testdata/example, which is README.md's example.
import system { FakeDisk, FakeEnv, FakeLog, FakeStdout }

with Env = FakeEnv.new(),
  Fs, Disk, FileInfo = FakeDisk.new(),
  Log = FakeLog.new(),
  Stdout, Console = FakeStdout.new()

// Runs main with the real parser, which can only read dumps that are below testdata/. The folder's
// listing comes from the fake disk, so a name that isn't read needs no real file.
pub fn run(folder_name: Str, file_names: [Str], options: [Str] = []) -> u8 {
  for name in file_names { Fs.files["{folder_name}/{name}"] = [] }
  Env.arguments = [folder_name]
  for option in options { Env.arguments.push(option) }
  main()
}

test "a folder that's missing or has no dumps isn't clean" {
  expect run("nowhere", []) == 2
  expect run("no-dumps", [".hidden"]) == 2
  expect Stdout.out == ""
  expect Log.lines == [
    `ssm-audit: "nowhere": no such file or folder`,
    "ssm-audit: no-dumps has no file named ROUTER.dump",
  ]
}
