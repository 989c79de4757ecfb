// Writes a network's files for the tests that run the command. Rows are spelled as in the files.
import server/scenarios { write_file }

// The time on a day of March 2025. The 3rd is a Monday.
pub fn march(day: Int, hour: Int, minute: Int = 0) -> Text {
  "2025-03-{day.zero_pad(2)}T{hour.zero_pad(2)}:{minute.zero_pad(2)}:00-06:00"
}

const usual_products: List<Text> = [
  "OIL,,38.50", "COFFEE,,112.00", "TV,,6499.00", "SHIRT-M,SHIRT,89.90", "SHIRT-G,SHIRT,94.90",
]

// A truck that takes one transfer from CDMX to GDL, and is logged on time at both. `goods` is a
// product and a quantity, as in "OIL,10".
pub data Trip { route: Text, transfer: Text, goods: Text, loads: Text, arrives: Text }

pub fn trip(number: Int, goods: Str, loads: Str, arrives: Str) -> Trip {
  Trip { route: "R{number}", transfer: "T{number}", goods, loads, arrives }
}

// Replaces the four files in the folder `in`. Each trip adds its own stops and dispatch.
pub fn write_network(
  stops: [Text] = [],
  sent: [Text] = [],
  got: [Text] = [],
  trips: [Trip] = [],
  products: [Text] = usual_products,
) {
  var all_stops = copy stops, all_sent = copy sent
  for truck in trips {
    all_stops.push("{truck.route},1,CDMX,{truck.loads},{truck.loads}")
    all_stops.push("{truck.route},2,GDL,{truck.arrives},{truck.arrives}")
    all_sent.push("{truck.transfer},{truck.route},CDMX,GDL,{truck.goods},{truck.loads}")
  }

  for (name, header, rows) in [
    ("products", "sku,family,unit_cost", products),
    ("routes", "route,stop,site,due_at,arrived_at", all_stops[..]),
    ("dispatches", "transfer,route,from,to,sku,quantity,dispatched_at", all_sent[..]),
    ("receipts", "receipt,site,transfer,sku,quantity,received_at", got),
  ] {
    write_file("in/{name}.csv", csv_of(header, rows))
  }
}

fn csv_of(header: Str, rows: [Text]) -> Text { "{header}\n{rows.map(row => "{row}\n").join("")}" }

// The header of entries.csv from a run without `--posted`. A journal's has two more columns.
pub const plain_header = "entry,reason,route,receipt,sku,quantity,value,"
  + "from_account,from_site,from_transfer,to_account,to_site,to_transfer"

pub const journal_header = "{plain_header},reverses,as_of"

pub fn journal_of(rows: [Text], header: Str = journal_header) -> Text { csv_of(header, rows) }

// Networks and entries that several files' tests share

// On Monday, R1 takes T-1 to LEON, where its arrival isn't logged, and T-2 to GDL.
pub const leaves_cdmx = "R1,1,CDMX,{march(3, 5)},{march(3, 5)}"
pub const unlogged_at_leon = "R1,3,LEON,{march(3, 17, 30)},"
pub const logged_at_gdl = "R1,4,GDL,{march(3, 21)},{march(3, 20)}"
pub const oil_for_leon = "T-1,R1,CDMX,LEON,OIL,100,{march(3, 6)}"
pub const oil_for_gdl = "T-2,R1,CDMX,GDL,OIL,50,{march(3, 6)}"
pub const oil_at_leon = "L-1,LEON,T-1,OIL,100,{march(3, 16)}"

// The R1 of the journal's tests takes T1 to QRO and T2 to GDL, and is logged at both.
pub const r1_stops: List<Text> = [
  leaves_cdmx,
  "R1,2,QRO,{march(3, 10)},{march(3, 10)}",
  "R1,3,GDL,{march(3, 19)},{march(3, 19)}",
]

pub fn for_qro(goods: Str) -> Text { "T1,R1,CDMX,QRO,{goods},{march(3, 6)}" }
pub fn for_gdl(goods: Str) -> Text { "T2,R1,CDMX,GDL,{goods},{march(3, 6)}" }
pub fn at_gdl(goods: Str) -> Text { "G1,GDL,T2,{goods},{march(3, 20)}" }

// 30 of GDL's bottles are left at QRO and 12 are lost, and 20 shirts are booked as another size.
pub const r1_sent: List<Text> = [for_qro("OIL,100"), for_gdl("OIL,100"), for_gdl("SHIRT-M,50")]

pub const r1_got: List<Text> = [
  "Q1,QRO,T1,OIL,130,{march(3, 11)}",
  at_gdl("OIL,58"),
  at_gdl("SHIRT-M,30"),
  at_gdl("SHIRT-G,20"),
]

// The entries for those mistakes, as of Friday morning.
pub const r1_entries: List<Text> = [
  "1,wrong_variant,R1,G1,SHIRT-M,20,1798.00,transit,GDL,T2,stock,GDL,,,{march(7, 7)}",
  "1,wrong_variant,R1,G1,SHIRT-G,20,1898.00,stock,GDL,,transit,GDL,T2,,{march(7, 7)}",
  "2,wrong_stop,R1,Q1,OIL,30,1155.00,transit,GDL,T2,transit,QRO,T1,,{march(7, 7)}",
  "3,write_off,R1,,OIL,12,462.00,transit,GDL,T2,loss,GDL,T2,,{march(7, 7)}",
]

// Two write-offs of T2's, with the later one first.
pub const lost_oil = "1,write_off,R1,,OIL,4,154.00,transit,GDL,T2,loss,GDL,T2,,{march(6, 7)}"
pub const lost_tv = "2,write_off,R1,,TV,1,6499.00,transit,GDL,T2,loss,GDL,T2,,{march(5, 7)}"

// R9 loses two televisions on the 17th.
pub const r9_stops: List<Text> = [
  "R9,1,CDMX,{march(17, 5)},{march(17, 5)}",
  "R9,2,QRO,{march(17, 10)},{march(17, 10)}",
  "R9,3,GDL,{march(17, 19)},{march(17, 19)}",
]

pub const r9_sent = ["OIL,40", "TV,10"].map(goods => "T9,R9,CDMX,GDL,{goods},{march(17, 6)}")
pub const r9_got = ["OIL,40", "TV,8"].map(goods => "G9,GDL,T9,{goods},{march(17, 20)}")

// Televisions for GDL, which are loaded at the start of the day and arrive five hours later.
pub fn tv_trip(number: Int, day: Int, tvs: Int = 10) -> Trip {
  trip(number, "TV,{tvs}", march(day, 0), march(day, 5))
}

pub const monday_trip = tv_trip(1, 3)
pub const tuesday_trip = tv_trip(2, 4)

// GDL enters this just after R2 has come.
pub fn booked_to_t1(tvs: Int) -> Text { "G1,GDL,T1,TV,{tvs},{march(4, 8)}" }

pub fn lost_from_t1(entry: Int, tvs: Int, as_of: Str) -> Text {
  "{entry},write_off,R1,,TV,{tvs},{tvs * 6_499}.00,transit,GDL,T1,loss,GDL,T1,,{as_of}"
}
