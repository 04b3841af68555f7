// The studies that several tests share. Each is a file's rows, without its header.
pub const header = "chamber,celsius,days,value\n"

pub const tensile_file: [u8] = embed "../../examples/tensile.csv"
pub const polymerization_file: [u8] = embed "../../examples/polymerization.csv"

fn rows_of(file: [u8]) -> Text {
  text = file.utf8() else panic("the example is text")
  text.strip_prefix(header) else panic("the example has the usual header")
}

pub const tensile: Text = rows_of(tensile_file)

// A simulated paper that follows Ekenstam's law, and takes 437 years to fall to 300 at 20 °C.
pub const polymerization: Text = rows_of(polymerization_file)

// Single chambers of a paper whose true life is 202 years. The room's controls only wobble, and so
// do the samples in `short`.
pub const room =
  "room,23,0,61.0\nroom,23,15,59.2\nroom,23,30,60.8\nroom,23,45,59.1\nroom,23,60,59.6\n"

pub const cool =
  "cool,60,0,60.9\ncool,60,15,58.6\ncool,60,30,58.9\ncool,60,45,56.2\ncool,60,60,56.4\n"

pub const short = "short,80,0,60.2\nshort,80,1,60.6\nshort,80,2,59.3\n"
pub const mid = "mid,80,0,60.3\nmid,80,15,51.0\nmid,80,30,44.9\nmid,80,45,38.1\nmid,80,60,32.7\n"

pub const oven =
  "oven,90,0,60.4\noven,90,15,40.2\noven,90,30,28.3\noven,90,45,18.8\noven,90,60,13.1\n"

pub const oven2 =
  "oven2,90,0,59.5\noven2,90,15,41.6\noven2,90,30,27.6\noven2,90,45,19.4\noven2,90,60,12.8\n"

// Two measurements in each chamber, so nothing shows the scatter.
pub const before_and_after = "A,50,0,61.0\nA,50,90,54.9\nB,60,0,60.2\nB,60,90,52.6\nC,70,0,59.6\n"
  + "C,70,90,43.5\nD,80,0,60.5\nD,80,90,24.2\nE,90,0,59.8\nE,90,90,6.1\n"

// Four chambers that have clearly aged, and agree on a line.
pub const four_ovens = "A,60,0,100.6\nA,60,40,93.9\nA,60,80,90.2\nB,70,0,99.5\nB,70,40,87.0\n"
  + "B,70,80,74.0\nC,80,0,100.6\nC,80,40,66.3\nC,80,80,45.1\nD,90,0,99.3\nD,90,40,36.6\n"
  + "D,90,80,13.0\n"

// Two chambers of three measurements each.
pub const six_rows =
  "A,70,0,60.2\nA,70,30,53.1\nA,70,60,48.3\nB,90,0,60.5\nB,90,10,46.2\nB,90,20,36.4\n"

// One hot chamber, with replicates at only two times.
pub const at_120 = "A,120,0,80\nA,120,0,78.5\nA,120,12,55.1\nA,120,12,54.2\n"
