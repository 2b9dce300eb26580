// The game's instructions, and the opening that gives them.
import ./dig { Dig, days, diggers, grant, lab_days, last_due_day }
import ./picture
import ./score
import ./wording { status }

const orders_and_evidence: Str = embed "help.txt"

pub fn instructions() -> Text {
  tiers = score.date_points.map(((width, points)) => "{points} within {width}").join(", ")
  """
    {orders_and_evidence}
    THE LAB
    Coins and pottery are dated at once. Hearths, grain and bones are samples: the
    lab dates them one at a time, in {lab_days} days each. It takes none that would be due
    after day {last_due_day}, when the builders are back, so don't leave them all to the end.

    SCORE
    A layer earns {score.drawing_points} for being drawn, and more for a range with two ends:
    {tiers} years.
    The mosaic, once it's drawn, counts {score.mosaic_factor} times.

    """
}

pub fn how_to_return(site_number: Int) -> Text { "To dig here again, use --site {site_number}.\n" }

pub fn opening(dig: Dig, site_number: Int) -> Text {
  claim Dig.truth never called

  """
    DIG BEFORE THE BUILDERS

    The builders' machine has struck a mosaic. You have {days} days, {diggers} diggers and £{grant}
    before the concrete is poured. Digging destroys what it digs, and only the
    history that your records can prove will count.

    {instructions()}
    {how_to_return(site_number)}
    {picture.trench(dig)}
    {status(dig)}
    """
}
