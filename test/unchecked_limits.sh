#!/bin/sh
# Nothing checks a Column's limits until it's in a Grid, so a caller mustn't be able to clamp a width
# to them. This one's max_width is below the default min_width.
mkdir -p tmp
trap 'rm -f tmp/misuse.stet' EXIT
cat > tmp/misuse.stet <<'END'
import datagrid { Column }

fn main() {
  icon = Column { id: "icon", max_width: 24 }
  Console.print("{icon.limited(30)}")
}
END

output=$(stet run tmp/misuse.stet 2>&1)
echo "$output"
echo "$output" | grep -q 'misuse.stet:5:.*error:.*limited'
