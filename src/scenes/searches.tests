// Windows that can't be pooled whole, and are searched for the edges of their bursts.
import server/scenarios { run_command }
import ./helpers {
  expect_mended_to, expect_refused_as_failed_copy, less_certain, unrepaired, with_shards,
}

test "two bursts in one window are both repaired, unless the search is off" with scenarios {
  contents = [
    "^^;a:Ii(^xZZZZZZZZZZ",
    "lf:u/5}qx7eeeeeeeeee",
    "`pfs^.vVstKKKKKKKKKK",
    "0000000000$*B`pAd-00",
    "----------h'qM=v#_--",
    "iiiiiiiiii+;&[fHyxii",
  ]

  with_shards(contents, () => {
    expect run_command("repair aged --out fixed") == less_certain([
      "data-000: 10 wrong bytes, less-certain",
      "data-001: 10 wrong bytes, less-certain",
      "parity-000: 10 wrong bytes, less-certain",
      "parity-001: 8 wrong bytes, less-certain",
      "parity-002: 8 wrong bytes, less-certain",
      "parity-003: 8 wrong bytes, less-certain",
    ])

    expect_mended_to("ZeK0-i")
    expect run_command("repair aged --out whole --whole-windows")
      == unrepaired(["unknown: 18 unresolved columns, unrepaired"])
  })
}

test "stray bytes in a burst cost their own columns, and the copy is refused" with scenarios {
  contents = [
    "F-@&0H%>aBuEJWB*9;;wR#I:w(]sT.ZZZ",
    "WCf+VT|=S$<NM2/_|]3TtE%Un5DM,=eee",
    "kLGm0+#)Vq\{.$4$clfY1_p=r/>$H,oKKK",
    "000000000S00000000000000000000000",
    "--------------------------------v",
    "iiiiiiiiiiiiiiiiiiii3iiiiiiiiiiii",
  ]

  with_shards(contents, () => {
    expect run_command("repair aged --out fixed") == unrepaired([
      "data-000: 28 wrong bytes, less-certain",
      "data-001: 28 wrong bytes, less-certain",
      "parity-000: 28 wrong bytes, less-certain",
      "parity-002: 1 wrong byte, doubtful",
      "unknown: 2 unresolved columns, unrepaired",
    ])

    expect_mended_to("ZeK0-i", but_for: [(9, 10), (20, 21)])
    expect_refused_as_failed_copy("fixed")
  })
}

test "a stretch reaches into the window before, and a shorter burst is missed" with scenarios {
  contents = [
    "ZZZZZZZZZZp4u@;kT-0ZZZZZZZZZZZZZ",
    "eeeeeeeeeeaT6s7<aX0eeeeeeeeeeeee",
    "KKKKKKKKKKn:JBu|r)'KKKKKKKKKKKKK",
    "0000000000000000000fVqg4ls000000",
    "-------------------DDc:Ax,------",
    "iiiiiiiiiiiiiiiiiiiAXH+asFiiiiii",
  ]

  with_shards(contents, () => {
    expect run_command("repair aged --out fixed --window 16") == unrepaired([
      "data-000: 9 wrong bytes, less-certain",
      "data-001: 9 wrong bytes, less-certain",
      "parity-000: 9 wrong bytes, less-certain",
      "unknown: 7 unresolved columns, unrepaired",
    ])

    expect_mended_to("ZeK0-i", but_for: [(19, 26)])
  })
}

test "a light column at the end of a burst keeps its own answer" with scenarios {
  contents = [
    "wIqM$SlqZZZZZZZZZZZZ",
    "*xBuJ0n<eeeeeeeeeeee",
    "'N`zW):jKKKKKKKKKKKK",
    "00000000500tY||~pCNC",
    "-----------Iwt>^/s6>",
    "iiiiiiii;iirR7~Xk4#4",
  ]

  with_shards(contents, () => {
    expect run_command("repair aged --out fixed") == less_certain([
      "data-000: 8 wrong bytes, less-certain",
      "data-001: 8 wrong bytes, less-certain",
      "parity-000: 8 wrong bytes, less-certain",
      "parity-001: 10 wrong bytes, less-certain",
      "parity-002: 9 wrong bytes, less-certain",
      "parity-003: 10 wrong bytes, less-certain",
    ])

    expect_mended_to("ZeK0-i")
  })
}

test "where two bursts' answers tie, the column stays unresolved" with scenarios {
  contents = [
    "ZZZZZZZZZqew_Yiz'ZZZZZZZZ",
    "eeeeeeeee8qvlyXWXeeeeeeee",
    "KKKKKKKKKviO\{m#P>KKKKKKKK",
    "$N}~_UY.V00000000aqC+4HGL",
    "fHqT1hABU----------------",
    "L9Y;D9tt`iiiiiiiic'K'\{>PN",
  ]

  with_shards(contents, () => {
    expect run_command("repair aged --out fixed") == unrepaired([
      "data-000: 8 wrong bytes, less-certain",
      "data-001: 8 wrong bytes, less-certain",
      "parity-000: 8 wrong bytes, less-certain",
      "parity-001: 16 wrong bytes, less-certain",
      "parity-002: 8 wrong bytes, less-certain",
      "parity-003: 16 wrong bytes, less-certain",
      "unknown: 1 unresolved column, unrepaired",
    ])

    expect_mended_to("ZeK0-i", but_for: [(8, 9)])
  })
}
