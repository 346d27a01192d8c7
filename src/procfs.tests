import exec { FakeExec, FakeStreams, Script, Scripts }
import system { FakeDisk }
import unix { FakeProcess }

test parse_status {
  "7 (a) (b) S 1 5 5 0" => Status { pid: 7, name: "a) (b", state: "S", parent: 1, group: 5 }
  "7 (a) S 1"           => none
  ""                    => none
}

fn process(pid: Int, parent: Int, group: Int) -> Status {
  Status { pid, name: "", state: "S", parent, group }
}

test "a run includes its orphans and what has left its group, but not the tester or its helper" {
  everyone = [
    process(2, parent: 22, group: 2),
    process(10, parent: 1, group: 10),
    process(11, parent: 10, group: 11),
    process(20, parent: 11, group: 20),
    process(21, parent: 20, group: 20),
    process(22, parent: 11, group: 22),
    process(30, parent: 1, group: 30),
  ]

  expect members(everyone, leader: 20, tester: 10).map(one => one.pid) == [2, 20, 21, 22]
}

test "a descriptor that closes meanwhile doesn't hide the others"
    with Exec, Scripts = FakeExec.new(),
      Net = FakeStreams.new(),
      Process = FakeProcess.new(),
      Fs, Disk, FileInfo, FileControl = FakeDisk.new() {
  io.make_folders("/proc/7/fd")
  for number in [3, 10] { io.save("/proc/7/fd/{number}", "") }
  Exec.register_once("readlink", Script { code: 1, steps: [:stdout("/b\0")] })
  Exec.register_once("readlink", Script { code: 1 })
  Exec.register_once("readlink", Script { steps: [:stdout("/b\0")] })
  expect (descriptors_of(7) else [])
    == [Descriptor { number: 3, target: none }, Descriptor { number: 10, target: "/b" }]
  expect descriptors_of(8) is none
}

table State | letter: Str | is_alive: Bool {
  running   | "R"         | true
  blocked   | "D"         | true
  traced    | "t"         | true
  zombie    | "Z"         | false
  dead      | "X"         | false
}

test "a process is alive just as long as any of its threads is" (first: State, others: List<State>)
    with Fs, Disk, FileInfo, FileControl = FakeDisk.new() {
  threads = [first] + others
  for at, state in threads {
    id = 7 + at
    io.make_folders("/proc/7/task/{id}")
    io.make_folders("/proc/{id}")
    io.save("/proc/{id}/stat", "{id} (job) {state.letter} 1 7")
  }

  seen = Snapshot { status: process(7, parent: 1, group: 7), wait_channel: none, descriptors: none }
  expect is_any_alive([seen]) == threads.any(state => state.is_alive)
}
