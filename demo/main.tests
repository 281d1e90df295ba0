import system { FakeLog, FakeStdout }

test "the demo shows its charts and its edits" {
  var stdout = FakeStdout.new()
  code = with Console = edit stdout, Log = FakeLog.new() { main() }
  expect code == 0
  expect stdout.out.utf8_lossy().trim_end() == """
    zone:     home     EU                 world
    speed:    any      standard  express  standard  express
    kg
    1 to 2    (mixed)  $12       $25      $12       $25
    3 to 10   $5       $12       $25      $12       $25
    11 to 30  $5       $30       $30      (empty)   (empty)

              zone:   home     EU                 world
              speed:  any      standard  express  standard  express
    kg        season
    1 to 2    any     (mixed)  $12       $25      $12       $25
    3 to 10   any     $5       $12       $25      $12       $25
    11 to 20  any     $5       $30       $30      (empty)   (empty)
    21 to 30  usual   $5       $30       $30      (empty)   (empty)
              peak    $90      $90       $90      $90       $90

    Added heavy abroad: $45 for zone: EU, world; kg: 11 to 20
    Added heavy abroad: $45 for zone: EU, world; kg: 21 to 30; season: usual
    Removed heavy EU

              zone:   home     EU, world
              speed:  any      standard   express
    kg        season
    1 to 2    any     (mixed)  $12        $25
    3 to 10   any     $5       $12        $25
    11 to 20  any     $5       $45        $45
    21 to 30  usual   $5       $45        $45
              peak    $90      $90        $90

    Changed members: $2 for member: yes; zone: home; kg: up to 2 (was $0)
    Copied home as home (fuel): $7 for zone: home; kg: 1 to 10
    Changed express: $27 for speed: express; kg: up to 10 (was $25)
    Changed light: $14 for kg: up to 10 (was $12)

              zone:   home     EU, world
              speed:  any      standard   express
    kg        season
    1 to 2    any     (mixed)  $14        $27
    3 to 10   any     $7       $14        $27
    11 to 20  any     $5       $45        $45
    21 to 30  usual   $5       $45        $45
              peak    $90      $90        $90

    Narrowed peak: $90 for season: peak; kg: 21 or more; zone: home
    Removed heavy abroad

              zone:   home     EU, world
              speed:  any      standard   express
    kg        season
    1 to 2    any     (mixed)  $14        $27
    3 to 10   any     $7       $14        $27
    11 to 20  any     $5       $45        $45
    21 to 30  usual   $5       (empty)    (empty)
              peak    $90      (empty)    (empty)
    """
}
