import io
import random
import system { FakeDisk, OpenFile }
import ./basket_files
import ./chunks
import ./job { Job }
import ./model

with Fs, Disk, FileInfo, FileControl = FakeDisk.new()

locked port Printed = Pool<List<u8>>

// By default it lists every companion, so that each pair's total is in the report.
fn full_report(
  baskets: [List<Text>],
  min_count: Int,
  dense: Size,
  budget: Budget,
  top: Int = Int.max_value(),
) -> Text {
  Fs.files["baskets"] = baskets.map(basket => basket.join(",")).join("\n").into_bytes()
  found = basket_files.read(chunks.open("baskets", budget.chunk_bytes), :comma, budget, ".")
  job = Job.new(found, min_count, dense, budget, _ => budget)
  with Printed = pool.Pool<List<u8>>.new() {
    has_listed = job.write_report(top, ".", bytes => Printed.put_back(copy bytes))
    text = Printed.take_all().flatten().utf8_lossy()
    expect has_listed == (text.count("\n") > 1)
    text
  }
}

const product_count = 40

// A few products are popular, and a few baskets are large.
fn random_baskets(edit rng: random.Rng) -> List<List<Text>> {
  List.filled_by(rng.below(60), _ => {
    size = rng.below(if rng.chance(0.05) { 100 } else { 8 })
    List.filled_by(size, _ => "p{rng.below(1 + rng.below(product_count))}")
  })
}

test "tiny chunks, batches, tiles, buffers and merges give the model's report" (seed: u32) {
  var rng = random.new(seed)
  var baskets = random_baskets(edit rng)
  min_count = 1 + rng.below(4)
  budget = Budget {
    chunk_bytes: 1 + rng.below(200),
    write_bytes: 1 + rng.below(100),
    block_bytes: 1 + rng.below(100),
    store_bytes: u32(rng.below(200)),
    packet_bytes: 1 + rng.below(100),
    free_bytes: 1 + rng.below(100),
    tile_cells: 1 + rng.below(100),
    buffer_bytes: 1 + rng.below(200),
    run_buffer_bytes: 1 + rng.below(40),
    fan_in: 2 + rng.below(4),
    most_bars: rng.below(product_count),
    section_count: 1 + rng.below(10),
    entry_packet_bytes: 1 + rng.below(100),
    section_bytes: 1 + rng.below(200),
    batch_lines: 1 + rng.below(1 + rng.below(500)),
    page_lines: 1 + rng.below(100),
  }

  expected = model.expected_report(baskets, min_count, Int.max_value())
  for dense in [0, rng.below(product_count), product_count] {
    rng.shuffle(edit baskets)
    expect full_report(baskets, min_count, dense, budget) == expected
  }

  top = 1 + rng.below(6)
  expect full_report(baskets, min_count, rng.below(product_count), budget, top)
    == model.expected_report(baskets, min_count, top)
}

const few_baskets: List<List<Text>> = [
  ["a", "b", "c", "d"],
  ["b", "d"],
  ["d", "c", "a"],
  ["c", "d"],
]

const tiny = Budget {
  chunk_bytes: 8,
  packet_bytes: 4,
  buffer_bytes: 2,
  run_buffer_bytes: 1,
  fan_in: 2,
  section_count: 1,
  batch_lines: 2,
}

test "wherever the disk fills up, counting fails and leaves no file" {
  expected = model.expected_report(few_baskets, 2, Int.max_value())
  var failures = 0
  loop {
    Fs.free_bytes = failures
    text = full_report(few_baskets, 2, 2, tiny) catch ScratchFailed(e) {
      expect e is :refused(io.Error { reason: :full, .. }) and io.list_names(".") == ["baskets"]
      failures += 1
      continue
    }

    expect text == expected and io.list_names(".") == ["baskets"]
    break
  }

  // The saved baskets and the labels take under 100 bytes, so the later failures were in spills.
  expect failures > 100
}

test "whatever goes wrong on the disk, there's the right report or a failure" {
  expected = model.expected_report(few_baskets, 2, Int.max_value())
  simulate(() => {
    text = full_report(few_baskets, 2, 2, tiny) catch _ { return }
    expect text == expected
  })
}

test "however the cores take turns at the tiles, the Store and the shelves, the report is right" {
  baskets: List<List<Text>> =
    List.filled_by(6, n => List.filled_by(if n % 2 == 0 { 27 } else { 4 }, i => "p{n + i}"))
  budget = Budget {
    chunk_bytes: 20,
    block_bytes: 1,
    packet_bytes: 40,
    store_bytes: 120,
    tile_cells: 20,
  }

  expected = model.expected_report(baskets, 2, 3)
  simulate(only: [], () => { expect full_report(baskets, 2, 10, budget, 3) == expected })
}

// Counts down the bytes that are written before one is damaged.
port Fuse {
  burn(size: Size) -> Int
}

shared type Countdown { sound_bytes: Int }

Countdown is Fuse {
  fn burn(edit self, size: Size) -> Int { replace(edit @sound_bytes, @sound_bytes - size) }
}

with Fuse = Countdown { sound_bytes: 0 }

type RottingDisk {}

RottingDisk is Disk {
  fn write_at(self, file: OpenFile, at: Int, data: [u8]) -> Disk.write_at {
    var bytes = copy data
    damaged = Fuse.burn(data.size)
    if edit bytes.get(damaged) is some(byte) { byte ^= u8(1 << (damaged % 8)) }
    Disk.write_at(file, at, bytes)
  }

  forward create_to_replace, open, open_like, open_to_change, open_above, save_target, draft
  forward draft_in_turn, draft_like, publish, copy_range, read_at, read_at_yielding, sync
  forward sync_yielding, resize, reserve, truncate_and_reopen, size, stat_file, lock, is_locked
  forward sync_parent, unlink, keep_open, free_space, close, real_path
}

test "whichever byte of a temporary file is damaged, counting fails and says so" {
  var sound_bytes = 0
  loop {
    Fuse.sound_bytes = sound_bytes
    with Disk = RottingDisk {} {
      text = full_report(few_baskets, 2, 2, tiny) catch ScratchFailed(:damaged) {
        sound_bytes += 1
        continue
      }

      // It only succeeds once the damage is past the last byte that's written.
      expect Fuse.sound_bytes == 0 and sound_bytes > 0
      expect text == model.expected_report(few_baskets, 2, Int.max_value())
      break
    }
  }
}
