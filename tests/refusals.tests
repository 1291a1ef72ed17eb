// Bytes that aren't a whole save are refused, with a reason, and for good.
import meter { Refusal, Restore }
import ./helpers { Kind, ann_and_bob, fixed_secret, restored, saved }
import ./samples { sample }

test "a save that's cut short, changed or longer is refused, but not for its secret" {
  save = saved(ann_and_bob(), kind: each(Kind.all))
  secret = each(some(fixed_secret), some(u64(7)), none)
  for size in 0..save.size {
    expect restored<3>(save[..size], secret: secret) fails :cut_short
  }

  for byte in 0..256 {
    expect restored<3>(save + [u8(byte)], secret: secret) fails :runs_on
    for at in 0..save.size {
      var changed = copy save
      changed[at] = u8(byte)
      if changed == save { continue }
      expect restored<3>(changed, secret: secret) fails :not_a_save
        | :unknown_version(_)
        | :cut_short
        | :runs_on
        | :damaged
    }
  }
}

test "a refusal is final, even after the whole of a good save" {
  var restore = Restore<3>.new(1000)
  restore.feed(sample())
  restore.feed([])
  expect restore.feed([0]) fails :runs_on
  expect restore.feed([]) fails :runs_on
  expect restore.finish() fails :runs_on
}

test "a refusal says why" {
  reasons: List<Refusal> = [
    :not_a_save,
    :unknown_version(3),
    :cut_short,
    :runs_on,
    :damaged,
    :secret_needed,
    :wrong_secret,
  ]
  expect reasons.map(reason => "{reason}") == [
    "this isn't a meter's save",
    "the save is of version 3, which this release can't read",
    "the save is cut short",
    "there are more bytes after the end of the save",
    "the save is damaged",
    "the secret is needed, since the save leaves it out",
    "the save was made with another secret",
  ]
}
