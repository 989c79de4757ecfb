// Writes a network's files for the tests that run the command. Rows are spelled as in the files.
import server/scenarios { write_file }

// The time on a day of March 2025. The 3rd is a Monday.
pub fn march(day: Int, hour: Int, minute: Int = 0) -> Text {
  "2025-03-{day.zero_pad(2)}T{hour.zero_pad(2)}:{minute.zero_pad(2)}:00-06:00"
}

const usual_products: List<Text> = [
  "OIL,,38.50", "COFFEE,,112.00", "TV,,6499.00", "SHIRT-M,SHIRT,89.90", "SHIRT-G,SHIRT,94.90",
]

// A truck that takes one transfer from CDMX to GDL, and is logged on time at both. `goods` is a
// product and a quantity, as in "OIL,10".
pub data Trip { route: Text, transfer: Text, goods: Text, loads: Text, arrives: Text }

pub fn trip(number: Int, goods: Str, loads: Str, arrives: Str) -> Trip {
  Trip { route: "R{number}", transfer: "T{number}", goods, loads, arrives }
}

// Replaces the four files in the folder `in`. Each trip adds its own stops and dispatch.
pub fn write_network(
  stops: [Text] = [],
  sent: [Text] = [],
  got: [Text] = [],
  trips: [Trip] = [],
  products: [Text] = usual_products,
) {
  var all_stops = copy stops, all_sent = copy sent
  for truck in trips {
    all_stops.push("{truck.route},1,CDMX,{truck.loads},{truck.loads}")
    all_stops.push("{truck.route},2,GDL,{truck.arrives},{truck.arrives}")
    all_sent.push("{truck.transfer},{truck.route},CDMX,GDL,{truck.goods},{truck.loads}")
  }

  for (name, header, rows) in [
    ("products", "sku,family,unit_cost", products),
    ("routes", "route,stop,site,due_at,arrived_at", all_stops[..]),
    ("dispatches", "transfer,route,from,to,sku,quantity,dispatched_at", all_sent[..]),
    ("receipts", "receipt,site,transfer,sku,quantity,received_at", got),
  ] {
    write_file("in/{name}.csv", csv_of(header, rows))
  }
}

fn csv_of(header: Str, rows: [Text]) -> Text { "{header}\n{rows.map(row => "{row}\n").join("")}" }

// The header of entries.csv from a run without `--posted`. A journal's has two more columns.
pub const plain_header = "entry,reason,route,receipt,sku,quantity,value,"
  + "from_account,from_site,from_transfer,to_account,to_site,to_transfer"

pub const journal_header = "{plain_header},reverses,as_of"

pub fn journal_of(rows: [Text], header: Str = journal_header) -> Text { csv_of(header, rows) }
