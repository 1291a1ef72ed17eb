// Follows a save's bytes as they arrive, and decides whether they give a meter. placing.stet puts
// its records in the table.
part of meter

pub type Refusal = save_format.Refusal

// A new meter, and how many of the save's records it has and hasn't.
pub data Restored<allowance> { meter: Meter<allowance>, kept: Int, left_out: Int }

// A restore that's under way. Its meter can't be reached until the whole save has been checked.
pub unique type Restore<allowance> {
  slots: Size,
  secret: u64?,
  decoder: Decoder,
  state: State<allowance>,
  // Whether a record has followed the header, so that no claim has to trust the code's own counts.
  has_records: ProofOnly<Bool> = proof_only(false),
} where slots >= 1 and 1 <= allowance <= max_allowance
  claim if @secret is some(given) { @state.secret() is none or @state.secret() == given }
  claim if @state is :wrong_secret(counting) { @has_records == (counting.records > 0) }

// The save's header and the secret that was given decide between `filling`, `wrong_secret` and
// `lacking_secret`. `finish` says what becomes of each.
type State<allowance> =
  | awaiting_header
  | filling(Filling<allowance>)
  | wrong_secret(Counting<allowance>)
  | lacking_secret
  | refused(Refusal)

// Under the save's own secret, its records go into the meter.
type Filling<allowance> {
  header: Header,
  meter: Meter<allowance>,
  kept: Int = 0,
  left_out: Int = 0,
} where 0 <= kept and 0 <= left_out and kept <= header.slots() - left_out
  claim @header.secret.matches(@meter.secret)

// Under any other secret they mean nothing, so they're only counted, and the meter stays empty.
type Counting<allowance> { header: Header, meter: Meter<allowance>, records: Int = 0 }
  where 0 <= records <= header.slots()
  claim not @header.secret.matches(@meter.secret)

// Begins a restore into a meter of this many slots, which is allocated once the save's header has
// been read. The slots and the allowance needn't be those that were saved.
//
// The meter has `secret` if one is given, and otherwise the save's own. A save's records only mean
// something under the secret that they were made with, so they're refused under any other.
pub fn Restore.new<allowance>(slots: Size, secret: u64? = none) -> Restore<allowance> {
  require slots >= 1, 1 <= allowance <= max_allowance

  Restore { slots, secret, decoder: Decoder.new(), state: :awaiting_header }
}

// Takes the save's next bytes, which may be cut anywhere. A refusal is final, and frees the table,
// so that the caller has room to make an empty one.
pub fn Restore.feed<allowance>(edit self, bytes: [u8]) fails Refusal {
  claim fails == @is_refused()
  claim if (old self).is_refused() { fails }
  claim terminates

  if @state is :refused(reason) { fail reason }
  var at: Size = 0
  while at < bytes.size {
    at += @read(bytes[at..]) catch reason {
      @state = :refused(reason)
      fail reason
    }
  }
}

// Returns the meter, once every byte has been fed in. The secret is judged only here, since until
// the checksum has been read, damage could pass for a wrong or missing one.
pub fn Restore.finish<allowance>(take self) -> Restored<allowance> fails Refusal {
  claim if (old self).is_refused() { fails }
  claim if succeeds and (old @secret) is some(given) { result.meter.secret == given }

  // A save that has any record gives a meter only under its own secret.
  claim if succeeds {
    (old @state).header() is some(header)
      and (not old @has_records or header.secret.matches(result.meter.secret))
  }

  // A whole save is refused for nothing else, if there was a secret to make its meter with.
  claim if fails and (old @decoder).is_finished() and (old @state).secret() is some(secret) {
    old @has_records and (old @state).header() is some(header) and not header.secret.matches(secret)
  }

  claim terminates

  is_whole = @decoder.is_finished()
  match take @state {
    :refused(reason) => fail reason
    :awaiting_header => fail :cut_short
    _ if not is_whole => fail :cut_short
    :filling(Filling { meter, kept, left_out, .. }) => Restored { meter, kept, left_out }
    :wrong_secret(Counting { meter, records: 0, .. }) => Restored { meter, kept: 0, left_out: 0 }
    :wrong_secret(_) => fail :wrong_secret
    :lacking_secret => fail :secret_needed
  }
}

// Takes some of the bytes, and returns how many.
fn Restore.read<allowance>(edit self, bytes: [u8]) -> Size fails Refusal {
  require not bytes.is_empty()
  claim if succeeds { 1 <= result <= bytes.size }
  claim if @is_refused() { (old self).is_refused() }

  (taken, item) = @decoder.read(bytes)
  if item is some(:header(header)) {
    @state = @state_after(header)
    @has_records = proof_only(false)
  } else if item is some(:entry(entry)) {
    if edit @state is :filling(filling) {
      filling.add(entry)
    } else if edit @state is :wrong_secret(counting) {
      counting.add(entry.record)
    }

    @has_records = proof_only(true)
  }

  taken
}

fn Restore.state_after<allowance>(self, header: Header) -> State<allowance> {
  claim result is :lacking_secret or result.header() == header

  secret = @secret else header.secret.value() else return :lacking_secret
  meter = Meter<allowance>.new(@slots, secret)
  if header.secret.matches(secret) {
    :filling(Filling { header, meter })
  } else {
    :wrong_secret(Counting { header, meter })
  }
}

inline fn Filling.add<allowance>(edit self, entry: Entry) fails Refusal {
  claim @meter.secret == old @meter.secret

  if is_made_up<allowance>(entry.record, @header, earlier: @kept + @left_out) { fail :damaged }
  match @meter.restore(entry, @header) {
    :added => @kept += 1
    :one_left_out => @left_out += 1
    :already_there => {}
  }
}

fn Counting.add<allowance>(edit self, record: Record) fails Refusal {
  claim identical(@meter, old @meter)

  if is_made_up<allowance>(record, @header, earlier: @records) { fail :damaged }
  @records += 1
}

// Whether no meter could have saved this record after `earlier` others. A made-up save can have a
// right checksum, so that doesn't rule it out.
inline fn is_made_up<allowance>(record: Record, header: Header, earlier: Int) -> Bool {
  if record.month < header.month or earlier == header.slots() { return true }

  // The size is tested first, so that the search takes no longer than requests for those articles.
  record.articles.size <= allowance and has_repeat(record.articles)
}

fn has_repeat(articles: [Fingerprint]) -> Bool {
  for at, article in articles {
    if articles[..at].has(article) { return true }
  }

  false
}

// The claims above are written in terms of these definitions, which are never compiled.

pub spec fn Restore.is_refused<allowance>(self) -> Bool { @state is :refused(_) }

spec fn State.header<allowance>(self) -> Header? {
  match self {
    :filling(Filling { header, .. }) | :wrong_secret(Counting { header, .. }) => header
    :awaiting_header | :lacking_secret | :refused(_) => none
  }
}

// The secret of the meter that's being made.
spec fn State.secret<allowance>(self) -> u64? {
  match self {
    :filling(Filling { meter, .. }) | :wrong_secret(Counting { meter, .. }) => meter.secret
    :awaiting_header | :lacking_secret | :refused(_) => none
  }
}
