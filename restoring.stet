// Follows a save's bytes as they arrive, and decides whether they give a meter. placing.stet puts
// its records in the table.
part of meter

pub type Refusal = save_format.Refusal

// A new meter, and how many of the save's records it has and hasn't.
pub data Restored<allowance> { meter: Meter<allowance>, kept: Int, left_out: Int }

// A restore that's under way. Its meter can't be reached until the whole save has been checked.
pub unique type Restore<allowance> {
  slots: Size,
  secret: u64?,
  decoder: Decoder,
  state: State<allowance>,
} where slots >= 1 and 1 <= allowance <= max_allowance
  claim if @secret is some(given) and @state is :filling(filling) { filling.meter.secret == given }

type State<allowance> =
  | awaiting_header
  | lacking_secret
  | filling(Filling<allowance>)
  | refused(Refusal)

type Filling<allowance> {
  header: Header,
  meter: Meter<allowance>,
  has_wrong_secret: Bool,
  kept: Int = 0,
  left_out: Int = 0,
  has_records: ProofOnly<Bool> = proof_only(false),  // Whether the save has had any so far.
} where 0 <= kept and 0 <= left_out and kept <= header.slots() - left_out
  claim @has_wrong_secret == not @header.secret.matches(@meter.secret)
  claim if @has_wrong_secret { @kept == 0 and @has_records == (@left_out > 0) }

// Begins a restore into a meter of this many slots, which is allocated once the save's header has
// been read. The slots and the allowance needn't be those that were saved.
//
// The meter has `secret` if one is given, and otherwise the save's own. A save's records only mean
// something under the secret that they were made with, so they're refused under any other.
pub fn Restore.new<allowance>(slots: Size, secret: u64? = none) -> Restore<allowance> {
  require slots >= 1, 1 <= allowance <= max_allowance

  Restore { slots, secret, decoder: Decoder.new(), state: :awaiting_header }
}

// Takes the save's next bytes, which may be cut anywhere. A refusal is final, and frees the table,
// so that the caller has room to make an empty one.
pub fn Restore.feed<allowance>(edit self, bytes: [u8]) fails Refusal {
  claim fails == @is_refused()
  claim if (old self).is_refused() { fails }
  claim terminates

  if @state is :refused(reason) { fail reason }
  var at: Size = 0
  while at < bytes.size {
    at += @read(bytes[at..]) catch reason {
      @state = :refused(reason)
      fail reason
    }
  }
}

// Returns the meter, once every byte has been fed in. The secret is judged only here, since until
// the checksum has been read, damage could pass for a wrong or missing one.
pub fn Restore.finish<allowance>(take self) -> Restored<allowance> fails Refusal {
  claim if (old self).is_refused() { fails }
  claim if succeeds and (old @secret) is some(given) { result.meter.secret == given }

  // A save that has any record gives a meter only under its own secret.
  claim if succeeds {
    (old @state) is :filling(filling)
      and (not filling.has_records or filling.header.secret.matches(result.meter.secret))
  }

  // A whole save is refused for nothing else.
  claim if fails and (old @state) is :filling(filling) and (old @decoder).is_finished() {
    filling.has_records and not filling.header.secret.matches(filling.meter.secret)
  }

  claim terminates

  is_whole = @decoder.is_finished()
  match take @state {
    :refused(reason) => fail reason
    :filling(Filling { meter, has_wrong_secret, kept, left_out, .. }) if is_whole => {
      if has_wrong_secret and left_out > 0 { fail :wrong_secret }
      Restored { meter, kept, left_out }
    }
    :lacking_secret if is_whole => fail :secret_needed
    else => fail :cut_short
  }
}

// Takes some of the bytes, and returns how many.
fn Restore.read<allowance>(edit self, bytes: [u8]) -> Size fails Refusal {
  require not bytes.is_empty()
  claim if succeeds { 1 <= result <= bytes.size }
  claim if @is_refused() { (old self).is_refused() }

  (taken, item) = @decoder.read(bytes)
  if item is some(:header(header)) {
    @state = if (@secret else header.secret.value()) is some(secret) {
      meter = Meter<allowance>.new(@slots, secret)
      :filling(Filling { header, meter, has_wrong_secret: not header.secret.matches(secret) })
    } else {
      :lacking_secret
    }
  } else if item is some(:entry(entry)) and edit @state is :filling(filling) {
    filling.add(entry)
  }

  taken
}

// A made-up save can have a right checksum, so this refuses what no meter could have saved.
fn Filling.add<allowance>(edit self, entry: Entry) fails Refusal {
  claim @meter.secret == old @meter.secret
  claim if succeeds { @has_records }

  if entry.record.month < @header.month or @kept + @left_out == @header.slots() { fail :damaged }

  // This comes after the test of its size, so it takes no longer than requests for those articles.
  if entry.record.articles.size <= allowance and has_repeat(entry.record.articles) { fail :damaged }
  @has_records = proof_only(true)
  outcome: Outcome = if @has_wrong_secret { :one_left_out } else { @meter.restore(entry, @header) }
  match outcome {
    :added => @kept += 1
    :one_left_out => @left_out += 1
    :already_there => {}
  }
}

fn has_repeat(articles: [Fingerprint]) -> Bool {
  for at, article in articles {
    if articles[..at].has(article) { return true }
  }

  false
}

// The claims above are written in terms of this definition, which is never compiled.

pub spec fn Restore.is_refused<allowance>(self) -> Bool { @state is :refused(_) }
