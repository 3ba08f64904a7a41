import json { Json }
import ./joint { Bulk }

pub table Stock | label: Str | grams: F64 {
  paper         | "Paper"    | 0.4
  card          | "Card"     | 1.2
  brass         | "Brass"    | 4.0
}

pub Stock is Json

// A name badge, which hangs from a joint at the end of a ribbon.
pub data Badge { name: Text, stock: Stock, joint: Int, was_left_behind: Bool = false }
pub Badge is Json

pub const most_on_an_end = 3
pub const longest_name = 12

pub fn Badge.bulk(self) -> Bulk { Bulk { inertia: @stock.grams, drag: 2.0 } }
