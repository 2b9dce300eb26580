import ./testing/fixtures { small_site }
import ./score

test "the trench shows only the top layers, and the finds that can be glimpsed" {
  var dig = Dig(small_site())
  _ = dig.draw(:a)
  _ = dig.remove(:a)
  _ = dig.remove(:c)
  _ = dig.sieve(:c)
  expect trench(dig).lines() == [
    "             ^^^^^104^^^^^",
    "             .............#####102#####",
    "~~~~~103~~~~~.............#############",
    "     [A]          [B]          [C]          [D]          [E]          [F]",
    " rubbish 103   fire 104    mosaic 102     bedrock      bedrock      bedrock",
    "  not drawn    not drawn   part drawn",
    "   *metal*      *grain*      sieved",
  ]
}

test "the drawings keep what was removed, and leave out what was only seen" {
  var dig = Dig(small_site())
  _ = dig.draw(:b)
  _ = dig.remove(:b)
  _ = dig.remove(:b)
  _ = dig.draw(:b)
  expect drawings(dig.records).lines() == [
    "           What you drew",
    "      ^104^^^104^^",
    "      ~103~~",
    "  A     B     C     D     E     F",
  ]
  expect comparison(dig.records, score.perfect_records(small_site())).lines() == [
    "           What you drew              |             What was there",
    "      ^104^^^104^^                    |        ^104^^^104^^",
    "                                      |  #102###102###102##",
    "      ~103~~                          |  ~103~~~103~~######",
    "  A     B     C     D     E     F     |    A     B     C     D     E     F",
  ]
}
