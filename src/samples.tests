// A notice that has every field, and no contradiction.
pub const estrela = """
  (D1234/27 NOTAMN
  Q) LPPC/QRTCA/IV/BO/W/000/095/4014N00727W007
  A) LPPC B) 2708130100 C) 2708152300 EST
  D) DAILY 0600-2100 2200-0200
  E) FIRE FIGHTING IN SERRA DA ESTRELA WI AREA
  401500N 0073500W - 402000N 0072500W - 401000N 0072000W - 401500N 0073500W.
  F) SFC G) 9500FT AMSL)

  """

// Returns the sample with one change.
pub fn estrela_with(before: Str, after: Str) -> Text {
  require estrela.count(before) == 1

  estrela.replace(before, after)
}

// A circle with no schedule, whose E) goes on with more text.
pub fn circle_and(more: Str) -> Text {
  """
    (D1234/27 NOTAMN
    Q) LPPC/QRTCA/IV/BO/W/000/050/4015N00735W005
    A) LPPC B) 2708131400 C) 2708152100
    E) 3NM RADIUS CENTRED ON 401500N 0073500W{more}
    F) SFC G) 5000FT AMSL)
    """
}
