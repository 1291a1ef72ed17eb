// The numbered cases are those of the ticket "Let a save leave out the secret".
import codec
import meter { Article, Meter, Restored }
import ./saves { allowed, ann, blocked, bob, fixed_secret, january }
import ./saves { ann_and_bob, restored, saved }

// What the release before that ticket wrote for `ann_and_bob`.
fn ordinary_save() -> List<u8> {
  hex = [
    "4d45544552534156 0100 efcdab8967452301 fa00000000000000 055f0000",
    "0300 0200000000000000 055f0000 00 a049 d9e1 f570",
    "0200 0100000000000000 055f0000 00 07f1 10ad",
    "0000 5d90bcfb",
  ]

  codec.from_hex(hex.join("").replace(" ", "")) else panic("it's all hex")
}

fn expect_ann_and_bob(take new: Restored<3>) {
  expect new.kept == 2 and new.left_out == 0
  expect new.meter.open(ann, Article(101), january) == allowed(1)
  expect new.meter.open(ann, Article(103), january) == allowed(0)
  expect new.meter.open(ann, Article(104), january) == blocked
  expect new.meter.open(bob, Article(104), january) == blocked
  expect new.meter.open(bob, Article(102), january) == allowed(0)
}

test "case 3: an ordinary save is as it was, and restores with its secret or with none" {
  save = saved(ann_and_bob())
  expect save == ordinary_save() and save.size == 76
  expect_ann_and_bob(restored<3>(save, secret: each(some(fixed_secret), none)))
}

// Under another secret, Ann's 101 would cost her last credit, and 102 would then be blocked.
test "records are refused under any other secret" (secret: u64, other: u64) {
  save = saved(ann_and_bob(secret))
  for wrong in [other, secret ^ 1, secret ^ (1 << 63)] {
    if wrong != secret { expect restored<3>(save, secret: wrong) fails :wrong_secret }
  }
}

test "a save with no records takes any secret" (secret: u64, other: u64) {
  new = restored<3>(saved(Meter<3>.new(1000, secret)), secret: other)
  expect new.kept == 0 and new.left_out == 0
  expect saved(new.meter) == saved(Meter<3>.new(1000, other))
}

test "a save that's cut short, changed or longer is refused, and never blamed on the secret" {
  save = saved(ann_and_bob())
  secret = each(some(fixed_secret), some(u64(7)), none)
  for size in 0..save.size {
    expect restored<3>(save[..size], secret: secret) fails :cut_short
  }

  for byte in 0..256 {
    expect restored<3>(save + [u8(byte)], secret: secret) fails :runs_on
    for at in 0..save.size {
      var changed = copy save
      changed[at] = u8(byte)
      if changed == save { continue }
      expect restored<3>(changed, secret: secret) fails :not_a_save
        | :unknown_version(_)
        | :cut_short
        | :runs_on
        | :damaged
    }
  }
}
