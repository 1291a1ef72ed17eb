// A save reads the same in every later release. These samples hold it to that, so never change
// their bytes.
import codec
import meter { Article, Meter }
import ./helpers { allowed, ann, ann_and_bob, blocked, bob, cy, february, fixed_secret, january }
import ./helpers { open_some, restored, saved }

fn from_hex(lines: [Str]) -> List<u8> {
  codec.from_hex(lines.join("").replace(" ", "")) else panic("it's all hex")
}

// A save of version 1, which was put together outside Stet from save_format.stet's description.
//
// In 1,000 slots, Ann opened 101 and 102 in January, Bob 101 to 103, and Cy 101 in February.
pub fn sample() -> List<u8> {
  from_hex([
    "4d45544552534156 0100 efcdab8967452301 fa00000000000000 055f0000",
    "0300 0200000000000000 055f0000 00 a049 d9e1 f570",
    "0100 0300000000000000 065f0000 00 3f1d",
    "0200 0100000000000000 055f0000 00 07f1 10ad",
    "0000 a7e205f0",
  ])
}

// What a release that had only version 1 wrote for `ann_and_bob`.
fn ordinary_save() -> List<u8> {
  from_hex([
    "4d45544552534156 0100 efcdab8967452301 fa00000000000000 055f0000",
    "0300 0200000000000000 055f0000 00 a049 d9e1 f570",
    "0200 0100000000000000 055f0000 00 07f1 10ad",
    "0000 5d90bcfb",
  ])
}

// The same in version 2, which was put together outside Stet, with OpenSSL's SipHash.
fn save_without_secret() -> List<u8> {
  from_hex([
    "4d45544552534156 0200 6d879167c6c3a03a fa00000000000000 055f0000",
    "0300 0200000000000000 055f0000 00 a049 d9e1 f570",
    "0200 0100000000000000 055f0000 00 07f1 10ad",
    "0000 e4d3f15d",
  ])
}

test "a save has exactly the bytes of the format" {
  var free = Meter<3>.new(1000, fixed_secret)
  open_some(edit free, ann, 2)
  open_some(edit free, bob, 3)
  open_some(edit free, cy, 1, february)
  expect saved(free) == sample()
}

test "both kinds of save are written as they always were" {
  expect saved(ann_and_bob()) == ordinary_save() and ordinary_save().size == 76
  expect saved(ann_and_bob(), kind: :without_secret) == save_without_secret()
}

test "a save of version 1 is still read" {
  var new = restored<3>(sample(), slots: each(8, 1000))
  expect new.kept == 3 and new.left_out == 0
  expect new.meter.open(ann, Article(102), january) == allowed(1)
  expect new.meter.open(bob, Article(103), january) == allowed(0)
  expect new.meter.open(bob, Article(104), january) == blocked
  expect new.meter.open(cy, Article(101), february) == allowed(2)
}

test "a save of version 2 is still read, into other slots and a smaller allowance" {
  var new = restored<2>(save_without_secret(), slots: 8, secret: fixed_secret)
  expect new.kept == 1 and new.left_out == 1
  expect new.meter.open(ann, Article(101), january) == allowed(0)
  expect new.meter.open(ann, Article(102), january) == allowed(0)
  expect new.meter.open(ann, Article(103), january) == blocked
  expect new.meter.remaining(bob, january) == 2
}

test "a restored meter is saved either way, whichever kind it came from" {
  new = restored<3>(each(save_without_secret(), ordinary_save()), secret: fixed_secret)
  expect saved(new.meter) == ordinary_save()
  expect saved(new.meter, kind: :without_secret) == save_without_secret()
}
