import ./edits
import ./runs { calm }
import ./settings { Settings }

fn picture_after(text: Str, edit_lines: Str = "") -> Text {
  run = runs.after_script(Settings { ..calm, retention: 2s }, edits.parse(edit_lines), text)
  draw(run.cluster, run.network, script.parse(text, calm.reader_count).log_names).trim_end()
}

const outage = """
  0s split all at M into a m
  4s crash r2
  5s split a at F into a2 f
  5s hide f
  5s merge f m into rest

  """

test "each waiting log names what blocks it" {
  expect picture_after(outage + "8s show", "4s Ant\n5s Moth") == """
           log   titles  applied  status
    *      all   ..          0/0  finished
    |\\
    * |    a     ..M         1/1  finished
    | @    m     M..         0/1  held by r2, crashed; 1 expired unread
    |\\ \\
    @ | |  a2    ..F         0/0  read by r1
    | o |  f     F..M        0/0  waits for a listing that shows it (it's hidden)
    | |/
    | o    rest  F..         0/0  waits for f (not listed) and m (r2, crashed)
    """
}

test "a gap stays on its log's row" {
  expect picture_after(outage + "20s show", "5s Moth").contains("0/1  finished; 1 lost in a gap")
}

fn last_status(text: Str) -> Text {
  picture_after(text).split_text("0/0  ").last() else panic("a row")
}

test last_status {
  "0s show"                                 => "waits for a listing that shows it"
  "300ms show"                              => "ready, and about to be started"
  "800ms show"                              => "ready, and waits to be claimed by r1"
  "800ms crash r1\n800ms crash r2\n9s show" => "ready, and waits for a live reader"
  "0s crash r1\n0s crash r2"                => "waits for a working reader"
  "3s disconnect r1"                        => "held by r1, disconnected"
  "3s split all at M into a m"              => "waits for all (being read) and a listing that shows it"
}

// r2 goes out of action after it has checked in, and before it has claimed its half.
test "an unclaimed log names the reader whose share it's in, and holds up its descendants" {
  (fault, outage_name) = each(("crash", "crashed"), ("disconnect", "disconnected"))
  text = """
    0s split all at M into a m
    1600ms {fault} r2
    3s split m at T into m2 t
    4s split t at W into t2 w
    4s merge m2 t2 into m3
    """
  expect picture_after(text) == """
             log  titles  applied  status
    *        all  ..          0/0  finished
    |\\
    @ |      a    ..M         0/0  read by r1
    | o      m    M..         0/0  ready, and waits to be claimed by r2, {outage_name}
    | |\\
    | o |    m2   M..T        0/0  waits for m (unclaimed)
    | | o    t    T..         0/0  waits for m (unclaimed)
    | | |\\
    | | o |  t2   T..W        0/0  waits for t (not started) and a listing that shows it
    | | | o  w    W..         0/0  waits for t (not started) and a listing that shows it
    | |/ /
    | o |    m3   M..W        0/0  waits for m2 (not started) and t2 (not listed) and a listing that shows it
    """
}
