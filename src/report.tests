import ./fixtures { fcntl, flock, opened, register, survey_of }
import ./samples { Descriptor }

fn report_of(processes: [List<Descriptor>]) -> Text {
  seen = survey_of(processes)
  render(seen, findings.find(seen))
}

test "a report has each convention, pair and unobserved writer" {
  expect report_of([
    [opened(register, [flock()])],
    [opened(register, [fcntl(5, end_of_file, :shared)], writes: false)],
    [opened(register)],
  ]) == """
    /office/10 (device 1, inode 10)
      p1[1]: writer, open in 1 of 1 sample, locking in 1
        exclusive flock on the file
      p2[2]: reader, open in 1 of 1 sample, locking in 1
        shared fcntl on bytes 5-EOF of the file
      p3[3]: writer, open in 1 of 1 sample, locking in 0
      INCOMPATIBLE p1[1] and p2[2]: flock and fcntl locks ignore each other
      UNOBSERVED p3[3]: never seen locking in 1 sample
      ADVICE exclusive fcntl on bytes 5-EOF of the file
        change 1 program: p1[1]
        keep 1 program: p2[2]

    3 processes, 1 file, 1 incompatible pair, 1 unobserved writer.

    """
}

test "a long list of ranges is cut short" {
  records = List.filled_by(7, at => fcntl(at, at))
  expect report_of([[opened(register, records)], [opened(register)]])
    .contains("on bytes 0-0, 1-1, 2-2, 3-3, 4-4 and 2 more ranges of the file\n")
}

test "a file's name can't forge a line" {
  forged = Descriptor { ..opened(register), name: "a\nb" }
  expect report_of([[forged], [forged]]).starts_with("a\u{fffd}b (device")
}
