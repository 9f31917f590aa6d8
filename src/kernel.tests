test parse_scheduling {
  "275999 11000 3\n"  => Scheduling { running: 275, waiting: 11 }
  "0 0 1\n"           => Scheduling { running: 0, waiting: 0 }
  "0 0 0\n"           => none
  "275999 -11000 3\n" => none
  "275999\n"          => none
}

test stat_field {
  "7 (a) b (c) S 1 7 7 0 -1 4194304 90 5120 1 6 0 0\n", 11 => 5120
  "7 (a) b (c) S 1 7 7 0 -1 4194304 90 5120 1 6 0 0\n", 13 => 6
  "7 (a) S 1\n", 11 => none
  "", 11            => none
}

test io_kib {
  "rchar: 9\ncancelled_write_bytes: 4096\nwrite_bytes: 8192\n", "write_bytes" => 8
  "rchar: 9\n", "read_bytes" => none
}

test stall_time {
  "some avg10=0.13 avg60=0.44 avg300=0.14 total=574023\nfull avg10=0.13 total=5\n" => 574023
  "full avg10=0.13 total=5\n" => none
}
