// Which pairs become likely flows, despite outages, early saves and coincidences.
import server/scenarios { run_command }
import ../history { Record }
import ./offices {
  Office, march, march_times, output, spring_office, spring_times, update, with_office,
}

with scenarios

test "a flow keeps its place after a long outage, and shows each miss" {
  with_office(spring_office("++++++++++---------++"), () => {
    expect output("map --all") == """
      Likely flows:
      SOURCE      TARGET      USUALLY  LATE AFTER  FOR  AGAINST  BLIND  WAITING
      enroll.csv  census.pdf      10m         15m   12        9      0        0
      """
    expect output("explain enroll.csv census.pdf").count("  contradicting") == 9
  })
}

test "the first miss after a long outage brings a warning" {
  with_office(spring_office("+".repeat(29) + "-".repeat(9) + "+-"), () => {
    result = run_command("check")
    expect result.exit_code == 1 and result.stdout.contains("30 supporting, 10 contradicting")
  })
}

test "an earlier outage is one miss when the next one begins" {
  with_office(spring_office("+++++--+---++"), () => {
    expect output("map --all") == """
      Likely flows:
      SOURCE      TARGET      USUALLY  LATE AFTER  FOR  AGAINST  BLIND  WAITING
      enroll.csv  census.pdf      10m         15m    8        5      0        0
      """
  })
}

test "outages still count, and in full if the pair wasn't holding yet" {
  with_office(spring_office(each("+++++--+---+", "++++---+++++")), () => {
    expect output("map --all") == "No likely flows yet."
  })
}

test "five follow-ups carry a flow through an outage, with two saves before each" {
  var records = List<Record>()
  for n, at in march_times {
    records += [update(at - 2m, "enroll.csv"), update(at, "enroll.csv")]
    if n < 5 or n >= 25 { records.push(update(at + 10m, "census.pdf")) }
  }

  with_office(Office.watched(march(2), march(29)).plus(records), () => {
    expect output("map") == """
      Likely flows:
      SOURCE      TARGET      USUALLY  LATE AFTER  FOR  AGAINST  BLIND  WAITING
      enroll.csv  census.pdf      10m         15m   13       40      0        0

      Discounted (may only share a schedule): 1, listed by --all
      """
  })
}

test "a source that's saved twice for each report is a flow" {
  first_saves = List.filled_by(6, n => update(spring_times[n] - 4m, "enroll.csv"))
  with_office(spring_office("++++++").plus(first_saves), () => {
    expect output("map --all") == """
      Likely flows:
      SOURCE      TARGET      USUALLY  LATE AFTER  FOR  AGAINST  BLIND  WAITING
      enroll.csv  census.pdf      10m         15m   11        0      0        0
      """
  })
}

test "jobs that run at two times on a fortnightly calendar aren't a flow" {
  mondays = List.filled_by(6, n => march(2 + 14 * n))
  runs = mondays.flat_map(monday => [monday + 8h, monday + 24h * 3 + 14h][..])
  records = runs.flat_map(at => [update(at, "enroll.csv"), update(at + 10m, "census.pdf")][..])
  with_office(spring_office("").plus(records), () => {
    expect output("map --all") == """
      No likely flows yet.

      Discounted (may only share a schedule):
      SOURCE      TARGET      USUALLY  LATE AFTER  FOR  AGAINST  BLIND  WAITING
      enroll.csv  census.pdf      10m         15m   12        0      0        0
      """
  })
}

// Two files that were saved at random in office hours, in seconds from 2 March 2026.
const often: [Int] = [
  48540, 204790, 222589, 296416, 379916, 386433, 400365, 483618, 492303, 552039, 553910, 576527,
  577296, 640572, 650976, 658308, 721528, 819102, 819151, 826265, 826689, 833045, 915505, 1073347,
  1075709, 1078329, 1086010, 1087043, 1093003, 1156613, 1160512, 1174799, 1247375, 1249423,
  1423604, 1434131, 1443231, 1500930, 1594960, 1678195, 1691984, 1696312, 1760419, 1771405,
  1783095, 1871686, 1948103, 2021058, 2033720, 2042430, 2105123, 2120858, 2285465, 2364324,
  2370649, 2374396, 2458658, 2473443, 2629073, 2716106, 2729242, 2729539, 2731289, 2811345,
  2820059, 2889221, 2907710, 2985941, 2986064, 3075814, 3141092, 3225703, 3237971, 3336326,
  3416683, 3425591, 3429226, 3506844, 3512563, 3590562, 3659434, 3659778, 3680196, 3746816,
  3774184, 3775971, 3939108, 3945041, 4019302, 4111416, 4188421, 4192686, 4199249, 4206397,
  4284301, 4287195, 4292154, 4356554, 4358713, 4366292, 4467370, 4613514, 4619066, 4712543,
  4714647, 4724525, 4726724, 4877951, 4957551, 4965363, 5050919, 5056244, 5056515, 5057031,
  5060964, 5145761, 5154057, 5222539, 5234757, 5315142, 5392941, 5397236, 5411148, 5482902,
  5490580, 5495536, 5571573, 5577770, 5646377, 5740576, 5747008, 5828096, 5922502, 5924620,
  5935797, 5991140, 5994580, 6081686, 6084275, 6169636, 6183132, 6251650, 6251838, 6337216,
  6346644, 6346668, 6349380, 6367138, 6427398, 6522943, 6605731, 6611270, 6699497, 6701371,
  6710032, 6780421, 6795546, 6855763, 6857835, 6865491, 6970249, 7045216, 7048230, 7053386,
  7128204, 7129849, 7133137, 7139264, 7204845, 7224566, 7225493, 7291623, 7292796, 7300589,
  7462413, 7474492, 7557147, 7568438, 7633855, 7729841,
]

const seldom: [Int] = [
  1337508, 1501517, 2106740, 2385125, 3153906, 3249479, 3855797, 4798153, 5566757, 6003315,
  6271353, 7727568,
]

test "a file that's saved often doesn't feed one that's saved seldom" {
  saves = often.map(seconds => update(march(2, 1s * seconds), "a.csv"))
    + seldom.map(seconds => update(march(2, 1s * seconds), "b.pdf"))
  with_office(Office.watched(march(2), march(92)).plus(saves), () => {
    expect output("map") == """
      No likely flows yet.

      Discounted (may only share a schedule): 1, listed by --all
      """
  })
}
