// site/test/direction.py sees how these are drawn.
test mention {
  "Kids’ café 2"          => "Kids’ café 2"
  "温泉"                  => "温泉"
  "Spa גן"                => "\u{2068}Spa גן\u{2069}"
  "Hall ٣"                => "\u{2068}Hall ٣\u{2069}"
  "Spa\u{200f}"           => "\u{2068}Spa\u{200f}\u{2069}"
  "\u{1e900}"             => "\u{2068}\u{1e900}\u{2069}"
  "\u{202e}Annex"         => "Annex"
  "\u{2069}גן\u{2029}עדן" => "\u{2068}גן עדן\u{2069}"
}

test field_label {
  " Spa ", "Monday"          => "Spa on Monday"
  "", "Monday"               => "Unnamed place on Monday"
  "\u{202e}גן", "1 Mar 2027" => "גן on 1 Mar 2027"
}
