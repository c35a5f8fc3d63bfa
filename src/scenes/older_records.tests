// Records and rosters from an older version, whose failures don't say which stint they're from.
// Keep their text as it is, since it stands for files that are already on people's disks.
import io
import server/scenarios { write_file }
import ./helpers/commands { expect_run, says, two_drives }
import ./helpers/machines { with_echo }

const media_error_on_a =
  `{"cartridge": "AL8", "position": 1, "size": 14, "asked_at": "2027-01-01T00:00:00Z", `
    + `"failures": [{"drive": "d1", "step": "read", "reason": "media error"}]}`

const failed_load_of_a =
  `{"cartridge": "AL8", "position": 1, "size": 14, "asked_at": "2027-01-01T00:00:00Z", `
    + `"failures": [{"drive": "d1", "step": "load", "reason": "jammed"}]}`

const failed_read_of_b =
  `{"cartridge": "BL8", "position": 1, "size": 14, "asked_at": "2027-01-01T00:00:00Z", `
    + `"failures": [{"drive": "d1", "step": "read", "reason": "jammed"}]}`

test "a retry outlasts a start without the drive that it's waiting for" with scenarios {
  with_echo(() => {
    write_file("spool/waiting/AL8.1", media_error_on_a)
    expect_run("--drive d1=L8 --space 1G", 1, "AL8.1 is held: no drive can read it")
    expect_run("--drive d1=L8 --drive d2=L8 --space 1G", 0, "d2: read AL8.1")
  })
}

test "a repaired drive gets the requests that it failed at, in an older version's records"
    with scenarios {
  with_echo(() => {
    write_file(
      "spool/drives.json",
      `{"started":["d1","d2"],"down":["d2","d1"],"times_put_up":{},"emptied":[]}`,
    )

    write_file("spool/waiting/AL8.1", failed_load_of_a)
    write_file("spool/waiting/BL8.1", failed_read_of_b)
    expect says("up spool d1", "d1 is up\n")
    expect_run(each(two_drives, "--space 1G --drive d1=L8"), 0, "BL8.1 has landed")
    expect io.list_names("spool/files") == ["AL8.1", "BL8.1"]
  })
}

test "an older version's failure still counts after an up of a drive that wasn't down"
    with scenarios {
  with_echo(() => {
    write_file(
      "spool/drives.json",
      `{"started":["d1","d2"],"down":["d2"],"times_put_up":{},"emptied":[]}`,
    )

    write_file("spool/waiting/AL8.1", failed_load_of_a)
    expect says("up spool d1", "d1 is up\n")
    expect_run(two_drives, 1, "AL8.1 is held: its drives are down")
  })
}
