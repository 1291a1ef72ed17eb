// The list of buckets. It's private to this small module so that code elsewhere can only reach a
// bucket by way of `touch`, and a claim about those calls then covers every read and write.
import ./bucket { Bucket }

pub type Table<allowance> { buckets: List<Bucket<allowance>> }

pub fn Table.new<allowance>(size: Size) -> Table<allowance> {
  claim result.size() == size

  // `List.filled` would leave a table of zeros in small pages, where a request misses the TLB too.
  Table { buckets: List.filled_by(size, _ => Bucket<allowance>.unused()) }
}

pub inline fn Table.size<allowance>(self) -> Size { @buckets.size }

pub fn Table.bucket<allowance>(self, at: Size) -> edit Bucket<allowance> { @buckets[touch(at)] }

pub inline fn Table.prefetch<allowance>(self, at: Size) { @buckets.prefetch(touch(at)) }

// Marks a use of a bucket, for claims to name. It compiles to nothing.
pub inline fn touch(at: Size) -> Size { at }
