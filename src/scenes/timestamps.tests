// Which lines begin entries, and what their times are.
import server/scenarios { CommandResult, run_command, wait, write_file }
import ../main { on_machine }
import ./helpers/machine { append, expect_printed, following }
import ./helpers/printed { story }
import ./helpers/samples { api_and_db, entry }

test "an error with a shortened level comes after its cause" with scenarios {
  api_log = """
    INFO[2025-03-04 10:00:00] started
    ERRO[2025-03-04 10:05:00] query failed

    """

  db_log = "2025-03-04 10:04:00 disk full\n"
  expect_printed("--once *.log", [("api.log", api_log), ("db.log", db_log)], """
    2025-03-04 10:00:00.000      api.log | INFO[2025-03-04 10:00:00] started
    2025-03-04 10:04:00.000      db.log  | 2025-03-04 10:04:00 disk full
    2025-03-04 10:05:00.000      api.log | ERRO[2025-03-04 10:05:00] query failed

    """)
}

test "ERR, CRIT and PANIC begin entries among INFO" with scenarios {
  api_log = """
    INFO 2025-03-04 10:00:00 started
    ERR 2025-03-04 10:05:00 query failed
    \tat Db.query(Db.java:7)
    INFO 2025-03-04 10:06:00 retrying
    CRIT 2025-03-04 10:07:00 pool empty
    INFO 2025-03-04 10:08:00 retrying
    PANIC 2025-03-04 10:08:00 giving up

    """

  db_log = "2025-03-04 10:04:00 disk full\n"
  expect_printed("--once *.log", [("api.log", api_log), ("db.log", db_log)], """
    2025-03-04 10:00:00.000      api.log | INFO 2025-03-04 10:00:00 started
    2025-03-04 10:04:00.000      db.log  | 2025-03-04 10:04:00 disk full
    2025-03-04 10:05:00.000      api.log | ERR 2025-03-04 10:05:00 query failed
                                 api.log + \tat Db.query(Db.java:7)
    2025-03-04 10:06:00.000      api.log | INFO 2025-03-04 10:06:00 retrying
    2025-03-04 10:07:00.000      api.log | CRIT 2025-03-04 10:07:00 pool empty
    2025-03-04 10:08:00.000      api.log | INFO 2025-03-04 10:08:00 retrying
    2025-03-04 10:08:00.000      api.log | PANIC 2025-03-04 10:08:00 giving up

    """)
}

test "a log whose levels are right-aligned is merged" with scenarios {
  api_log = "    INFO 2025-03-04 10:00:00 started\n   ERROR 2025-03-04 10:05:00 query failed\n"
  db_log = "2025-03-04 10:04:00 disk full\n"
  expect_printed("--once *.log", [("api.log", api_log), ("db.log", db_log)], """
    2025-03-04 10:00:00.000      api.log |     INFO 2025-03-04 10:00:00 started
    2025-03-04 10:04:00.000      db.log  | 2025-03-04 10:04:00 disk full
    2025-03-04 10:05:00.000      api.log |    ERROR 2025-03-04 10:05:00 query failed

    """)
}

test "an IPv6 client begins an entry among IPv4 ones" with scenarios {
  db_log = "2025-03-04 10:04:00 disk full\n"
  lb_log = """
    10.0.1.2:33317 [04/Mar/2025:10:00:00.655] http-in api/srv1 200
    2001:db8::ab:33318 [04/Mar/2025:10:05:00.655] http-in api/srv1 503
    10.0.1.2:33319 [04/Mar/2025:10:06:00.655] http-in api/srv1 503

    """

  expect_printed("--once *.log", [("db.log", db_log), ("lb.log", lb_log)], """
    2025-03-04 10:00:00.655      lb.log | 10.0.1.2:33317 [04/Mar/2025:10:00:00.655] http-in api/srv1 200
    2025-03-04 10:04:00.000      db.log | 2025-03-04 10:04:00 disk full
    2025-03-04 10:05:00.655      lb.log | 2001:db8::ab:33318 [04/Mar/2025:10:05:00.655] http-in api/srv1 503
    2025-03-04 10:06:00.655      lb.log | 10.0.1.2:33319 [04/Mar/2025:10:06:00.655] http-in api/srv1 503

    """)
}

test "a shortened level doesn't make a date in its trace an entry" with scenarios {
  api_log = """
    INFO 2025-03-04 10:00:00 started
    ERR 2025-03-04 10:01:00 booking failed
    Error: 2025-03-05 09:00:00 is taken
        at book (a.js:3:9)
    INFO 2025-03-04 10:05:00 next request

    """

  db_log = "2025-03-04 10:04:00 disk full\n"
  expect_printed("--once *.log", [("api.log", api_log), ("db.log", db_log)], """
    2025-03-04 10:00:00.000      api.log | INFO 2025-03-04 10:00:00 started
    2025-03-04 10:01:00.000      api.log | ERR 2025-03-04 10:01:00 booking failed
                                 api.log + Error: 2025-03-05 09:00:00 is taken
                                 api.log +     at book (a.js:3:9)
    2025-03-04 10:04:00.000      db.log  | 2025-03-04 10:04:00 disk full
    2025-03-04 10:05:00.000      api.log | INFO 2025-03-04 10:05:00 next request

    """)
}

test "an hour that's padded with a space is read" with scenarios {
  api_log = """
    2025-03-04 03:00:00 nightly import started
    2025-03-04 03:13:00 query failed

    """

  db_log = """
    2025-03-03 22:00:00 0 [Note] ready
    2025-03-04  3:12:00 0 [ERROR] out of memory

    """

  expect_printed("--once *.log", [("api.log", api_log), ("db.log", db_log)], """
    2025-03-03 22:00:00.000      db.log  | 2025-03-03 22:00:00 0 [Note] ready
    2025-03-04 03:00:00.000      api.log | 2025-03-04 03:00:00 nightly import started
    2025-03-04 03:12:00.000      db.log  | 2025-03-04  3:12:00 0 [ERROR] out of memory
    2025-03-04 03:13:00.000      api.log | 2025-03-04 03:13:00 query failed

    """)
}

test "a log may start with an hour that's padded with a space" with scenarios {
  api_log = "2025-03-04 00:00:00 started\n"
  db_log = """
    2025-03-04  0:00:01 0 [Note] ready
    2025-03-04  9:59:59 0 [Warning] slow
    2025-03-04 10:00:00 0 [ERROR] out of memory

    """

  expect_printed("--once *.log", [("api.log", api_log), ("db.log", db_log)], """
    2025-03-04 00:00:00.000      api.log | 2025-03-04 00:00:00 started
    2025-03-04 00:00:01.000      db.log  | 2025-03-04  0:00:01 0 [Note] ready
    2025-03-04 09:59:59.000      db.log  | 2025-03-04  9:59:59 0 [Warning] slow
    2025-03-04 10:00:00.000      db.log  | 2025-03-04 10:00:00 0 [ERROR] out of memory

    """)
}

test "a time is read to its end: PM, a short offset, and a year after a zone" with scenarios {
  cron_log = """
    Tue Mar  4 10:00:00 CET 2014 first
    2014-03-04 15:00:00 GMT+1 second
    Tue Mar  4 03:12:00 PM UTC 2014 third

    """

  expect_printed("--once *.log", [("cron.log", cron_log)], """
    2014-03-04 10:00:00.000      cron.log | Tue Mar  4 10:00:00 CET 2014 first
    2014-03-04 14:00:00.000      cron.log | 2014-03-04 15:00:00 GMT+1 second
    2014-03-04 15:12:00.000      cron.log | Tue Mar  4 03:12:00 PM UTC 2014 third

    """)
}

test "--format keeps a message that begins with PM from being read as part of the time"
    with scenarios {
  host = "2025-03-04 10:00:00 PM: suspend entry\n2025-03-04 10:00:02 PM: suspend exit\n"
  on_machine(api_and_db, () => {
    scenarios.remove_file("api.log")
    write_file("host.log", host)
    expect run_command("--once --format 'host.log=%F %T' *.log") == CommandResult {
      stdout: """
        2025-03-04 10:00:00.000      host.log | 2025-03-04 10:00:00 PM: suspend entry
        2025-03-04 10:00:01.000      db.log   | 2025-03-04 10:00:01 disk full
        2025-03-04 10:00:02.000      host.log | 2025-03-04 10:00:02 PM: suspend exit

        """,
    }
  })
}

test "a chained exception that quotes a date twice stays whole" with scenarios {
  api_log = """
    2025-03-04 10:00:00 ERROR booking failed
    Traceback (most recent call last):
      File "a.py", line 1, in check
    ValueError: 2025-03-05 09:00:00 is taken

    During handling of the above exception, another exception occurred:

    Traceback (most recent call last):
      File "a.py", line 3, in book
    BookingError: 2025-03-05 09:00:00 is taken
    2025-03-04 10:00:01 INFO next request

    """

  db_log = "2025-03-04 10:04:00 disk full\n"
  expect_printed("--once *.log", [("api.log", api_log), ("db.log", db_log)], """
    2025-03-04 10:00:00.000      api.log | 2025-03-04 10:00:00 ERROR booking failed
                                 api.log + Traceback (most recent call last):
                                 api.log +   File "a.py", line 1, in check
                                 api.log + ValueError: 2025-03-05 09:00:00 is taken
                                 api.log + 
                                 api.log + During handling of the above exception, another exception occurred:
                                 api.log + 
                                 api.log + Traceback (most recent call last):
                                 api.log +   File "a.py", line 3, in book
                                 api.log + BookingError: 2025-03-05 09:00:00 is taken
    2025-03-04 10:00:01.000      api.log | 2025-03-04 10:00:01 INFO next request
    2025-03-04 10:04:00.000      db.log  | 2025-03-04 10:04:00 disk full

    """)
}

test "a date that's quoted twice in a trace makes nothing late" with scenarios {
  following("*.log", process => {
    append("a.log", "2020-01-06 10:00:00 failed\nValueError: 2020-01-07 09:00:00 cause\n")
    append("a.log", "  in book\nBookingError: 2020-01-07 09:00:00 effect\n")
    wait(3s)
    append("b.log", entry(1, "b1"))
    append("a.log", "2020-01-06 10:00:02 next\n")
    wait(3s)
    expect story(process.stdout()) == "failed cause book effect b1 next"
  })
}

test "a web client's user name doesn't choose its entry's time" with scenarios {
  api_log = "2025-03-04 10:00:02 ERROR denied\n\tat Auth.check(Auth.java:7)\n"
  web_log = """
    6.6.6.6 - - [04/Mar/2025:09:59:00 +0000] "GET /" 401 0
    6.6.6.6 - t=1000000000 [04/Mar/2025:10:00:01 +0000] "GET /admin" 401 0
    6.6.6.6 - Juan de la Cruz [04/Mar/2025:10:00:03 +0000] "GET /pay" 401 0
    6.6.6.6 - ts=1741082402 [04/Mar/2025:10:20:00 +0000] "GET /old" 401 0

    """

  requests = web_log.lines()
  inside = """
    2025-03-04 10:00:01.000      web.log | {requests[1]}
    2025-03-04 10:00:02.000      api.log | 2025-03-04 10:00:02 ERROR denied
                                 api.log + \tat Auth.check(Auth.java:7)
    2025-03-04 10:00:03.000      web.log | {requests[2]}

    """

  before = "2025-03-04 09:59:00.000      web.log | {requests[0]}\n"
  after = "2025-03-04 10:20:00.000      web.log | {requests[3]}\n"
  files: List<(Text, Text)> = [("api.log", api_log), ("web.log", web_log)]
  (options, stdout) = each(
    ("--once", before + inside + after),
    ("--since '2025-03-04 10:00' --until '2025-03-04 10:10'", inside),
  )

  expect_printed("{options} *.log", files, stdout)
}

test "a line that may be a logger quoting a request keeps its first date" with scenarios {
  db_log = "2025-03-04 10:00:01 LOG lock\n"
  quote = `app.proxy - 2025-03-04 10:00:02 - got [04/Mar/2025:09:00:00 +0000] "GET /"`
  expect_printed("--once *.log", [("db.log", db_log), ("proxy.log", "{quote}\n")], """
    2025-03-04 10:00:01.000      db.log    | 2025-03-04 10:00:01 LOG lock
    2025-03-04 10:00:02.000      proxy.log | {quote}

    """)
}
