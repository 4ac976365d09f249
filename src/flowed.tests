test unwrap {
  "a \nb\nc", false    => "a b\nc\n"
  "a  \nb \nc", true   => "a bc\n"
  "a \n\nb", false     => "a \nb\n"
  "a \n \nb", false    => "a \nb\n"
  "a \n  \nb", false   => "a  b\n"
  "a \n > b", false    => "a > b\n"
  "a \n> b \nc", false => "a \nc\n"
  "a \n-- \nb", true   => "a\n-- \nb\n"
  "a ", false          => "a "
}
