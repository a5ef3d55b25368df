// Why a merge keeps every cell, adds no others, and leaves the blocks in order.

part of pages

// All of the pages' blocks.
pub spec fn content_of(pages: [Page]) -> [Unpacked] {
  opaque

  claim if pages.size == 0 { result.size == 0 }

  last = pages.last() else return []
  content_of(pages[..pages.size - 1]) + last.packed.content
}

pub spec fn is_in_patches(patches: [Patch], cell: u64) -> Bool {
  opaque

  claim if patches.size == 0 { not result }

  any patch in patches { patch.has(cell) }
}

pub spec fn is_sorted(content: [Unpacked]) -> Bool {
  every later in 0..content.size {
    every earlier in 0..later { content[earlier].path < content[later].path }
  }
}

spec fn is_below(content: [Unpacked], path: Int) -> Bool {
  every block in content { block.path < path }
}

spec fn Page.is_in_order(self) -> Bool {
  is_sorted(@packed.content) and every block in @packed.content { block.path >= @first_path }
}

spec fn Page.ends_by(self, path: u64) -> Bool {
  @first_path <= path and is_below(@packed.content, path)
}

// Whether the next page may start at a path.
spec fn can_follow(pages: [Page], path: u64) -> Bool {
  if pages.size == 0 { path == 0 } else { pages[pages.size - 1].ends_by(path) }
}

pub spec fn are_in_order(pages: [Page]) -> Bool {
  every number, page in pages {
    page.is_in_order()
      and if number == 0 {
        page.first_path == 0
      } else {
        pages[number - 1].ends_by(page.first_path)
      }
  }
}

pub proof fn adds_a_page(pages: [Page], page: Page) {
  claim content_of(pages + [page]) == content_of(pages) + page.packed.content
  claim if are_in_order(pages) and page.is_in_order() and can_follow(pages, page.first_path) {
    are_in_order(pages + [page])
  }
}

pub proof fn content_is_sorted(pages: [Page], limit: u64) {
  require are_in_order(pages)
  decreases pages.size

  claim is_sorted(content_of(pages))
  claim if can_follow(pages, limit) { is_below(content_of(pages), limit) }

  if pages.last() is some(last) { content_is_sorted(pages[..pages.size - 1], last.first_path) }
}

proof fn cell_is_in_a_page(pages: [Page], cell: u64) {
  decreases pages.size

  claim holds(content_of(pages), cell) == any page in pages { holds(page.packed.content, cell) }

  if pages.last() is some(last) { cell_is_in_a_page(pages[..pages.size - 1], cell) }
}

spec fn Entry.is_in(self, patches: [Patch]) -> Bool {
  @patch < patches.size
    and @block < patches[@patch].packed.content.size
    and patches[@patch].packed.content[@block].path == @path
}

spec fn Entry.has(self, patches: [Patch], cell: u64) -> Bool {
  opaque

  claim if result { cell / 4096 == @path }

  @is_in(patches) and patches[@patch].packed.content[@block].has(cell)
}

spec fn is_in_entries(entries: [Entry], patches: [Patch], cell: u64) -> Bool {
  opaque

  claim if entries.size == 0 { not result }

  any entry in entries { entry.has(patches, cell) }
}

spec fn are_entries(entries: [Entry], patches: [Patch]) -> Bool {
  every later in 0..entries.size {
    entries[later].is_in(patches)
      and every earlier in 0..later { entries[earlier].path <= entries[later].path }
  }
}

spec fn lists_blocks(entries: [Entry], patch: Int, count: Int) -> Bool {
  every block in 0..count {
    any entry in entries { entry.patch == patch and entry.block == block }
  }
}

spec fn lists_patches(entries: [Entry], patches: [Patch], count: Int) -> Bool {
  every patch in 0..min(count, patches.size) {
    lists_blocks(entries, patch, patches[patch].packed.content.size)
  }
}

spec fn is_bound(bounds: [Size], pages: [Page], entries: [Entry], number: Int) -> Bool {
  require 0 <= number < min(bounds.size, pages.size)

  (at, path) = (bounds[number], pages[number].first_path)
  at <= entries.size
    and (number == 0 or bounds[number - 1] <= at)
    and (at == 0 or entries[at - 1].path < path)
    and (at == entries.size or entries[at].path >= path)
}

spec fn are_bounds(bounds: [Size], pages: [Page], entries: [Entry]) -> Bool {
  bounds.size == pages.size + 1
    and bounds[pages.size] == entries.size
    and every number in 0..pages.size { is_bound(bounds, pages, entries, number) }
}

spec fn is_union(
  content: [Unpacked],
  kept: [Unpacked],
  entries: [Entry],
  patches: [Patch],
) -> Bool {
  every cell: u64 {
    holds(content, cell) == (holds(kept, cell) or is_in_entries(entries, patches, cell))
  }
}

spec fn is_merged(page: Page, before: Page, entries: [Entry], patches: [Patch]) -> Bool {
  opaque
  page.first_path == before.first_path
    and (is_sorted(page.packed.content) or not is_sorted(before.packed.content))
    and is_union(page.packed.content, before.packed.content, entries, patches)
}

// Whether what's been merged is in order, and comes before all that's left.
spec fn stays_sorted(
  out: [Unpacked],
  kept: [Unpacked],
  block: Size,
  entries: [Entry],
  at: Size,
) -> Bool {
  opaque
  not is_sorted(kept)
    or (is_sorted(out)
      and (block >= kept.size or is_below(out, kept[block].path))
      and (at >= entries.size or is_below(out, entries[at].path)))
}

spec fn is_run(entries: [Entry], first: Int, end: Int) -> Bool {
  0 <= first < end <= entries.size
    and (end == entries.size or entries[end].path > entries[first].path)
}

spec fn adds_entries(
  before: Bitmap,
  after: Bitmap,
  path: Int,
  entries: [Entry],
  patches: [Patch],
) -> Bool {
  every cell: u64 {
    Unpacked { path, bitmap: after }.has(cell)
      == (Unpacked { path, bitmap: before }.has(cell) or is_in_entries(entries, patches, cell))
  }
}

proof fn unpacks_an_entry(before: Bitmap, after: Bitmap, entry: Entry, patches: [Patch]) {
  require entry.is_in(patches)

  spec added = patches[entry.patch].packed.content[entry.block].bitmap

  require every path in 0..4096 {
    has_cell(after, path) == (has_cell(before, path) or has_cell(added, path))
  }

  claim not is_blank(after)
  claim every cell: u64 {
    Unpacked { path: entry.path, bitmap: after }.has(cell)
      == (Unpacked { path: entry.path, bitmap: before }.has(cell) or entry.has(patches, cell))
  }
}

// A page's blocks are copied from `first_block` to `copied`, and unpacked from there to
// `next_block`.
proof fn merges_one_path(
  out: [Unpacked],
  added: Unpacked,
  kept: [Unpacked],
  first_block: Size,
  copied: Size,
  next_block: Size,
  entries: [Entry],
  first_entry: Size,
  next_entry: Size,
  patches: [Patch],
) {
  require first_block <= copied <= next_block <= kept.size, is_run(entries, first_entry, next_entry)
  require added.path == entries[first_entry].path,
    every index in first_block..copied { kept[index].path < added.path }
  require if next_block > copied {
    next_block == copied + 1 and kept[copied].path == added.path
  } else {
    copied == kept.size or kept[copied].path > added.path
  }

  require is_union(out, kept[..first_block], entries[..first_entry], patches)
  require stays_sorted(out, kept, first_block, entries, first_entry)
  require every cell: u64 {
    added.has(cell)
      == (holds(kept[copied..next_block], cell)
        or is_in_entries(entries[first_entry..next_entry], patches, cell))
  }

  spec longer = out + kept[first_block..copied] + [added]

  claim is_union(longer, kept[..next_block], entries[..next_entry], patches)
  claim stays_sorted(longer, kept, next_block, entries, next_entry)
}

proof fn adds_the_rest(
  out: [Unpacked],
  kept: [Unpacked],
  block: Size,
  entries: [Entry],
  patches: [Patch],
) {
  require block <= kept.size, is_union(out, kept[..block], entries, patches)
  require stays_sorted(out, kept, block, entries, entries.size)

  claim is_union(out + kept[block..], kept, entries, patches)
  claim if is_sorted(kept) { is_sorted(out + kept[block..]) }
}

proof fn entries_have_every_cell(entries: [Entry], patches: [Patch], cell: u64) {
  require are_entries(entries, patches), lists_patches(entries, patches, patches.size)

  claim is_in_entries(entries, patches, cell) == is_in_patches(patches, cell)
}

proof fn each_entry_has_a_page(
  pages: [Page],
  entries: [Entry],
  bounds: [Size],
  patches: [Patch],
  count: Int,
  cell: u64,
) {
  require are_in_order(pages),
    pages.size > 0,
    are_bounds(bounds, pages, entries),
    0 <= count <= pages.size
  decreases count

  claim is_in_entries(entries[..bounds[count]], patches, cell) == any number in 0..count {
    is_in_entries(entries[bounds[number]..bounds[number + 1]], patches, cell)
  }

  if count > 0 {
    each_entry_has_a_page(pages, entries, bounds, patches, count - 1, cell)
  }
}

// No block is blank, so one that comes out of a merge has the path of one that went in.
proof fn merged_paths_are_old(
  content: [Unpacked],
  kept: [Unpacked],
  entries: [Entry],
  patches: [Patch],
  at: Int,
) {
  require is_union(content, kept, entries, patches), 0 <= at < content.size

  spec block = content[at]

  require not is_blank(block.bitmap), 0 <= block.path < blocks.block_count

  spec is_old = (any other in kept { other.path == block.path })
    or any entry in entries { entry.path == block.path }

  claim is_old

  prove every path in 0..4096 {
    if has_cell(block.bitmap, path) { is_old }
  } by {
    spec cell = u64(4096 * block.path + path)
    prove block.has(cell) and holds(content, cell)
  }
}

proof fn merged_page_keeps_its_range(
  page: Page,
  before: Page,
  entries: [Entry],
  patches: [Patch],
  limit: u64,
) {
  require is_merged(page, before, entries, patches), before.is_in_order()
  require every entry in entries { before.first_path <= entry.path }

  claim page.first_path == before.first_path and page.is_in_order()
  claim if before.ends_by(limit) and (every entry in entries { entry.path < limit }) {
    page.ends_by(limit)
  }

  spec content = page.packed.content
  prove every at in 0..content.size {
    (any other in before.packed.content { other.path == content[at].path })
      or any entry in entries { entry.path == content[at].path }
  } by {
    merged_paths_are_old(content, before.packed.content, entries, patches, at)
  }
}

proof fn merging_each_page_is_enough(
  pages: [Page],
  before: [Page],
  entries: [Entry],
  bounds: [Size],
  patches: [Patch],
) {
  require are_in_order(before),
    pages.size == before.size,
    pages.size > 0,
    are_bounds(bounds, before, entries)
  require are_entries(entries, patches), lists_patches(entries, patches, patches.size)
  require every number in 0..pages.size {
    is_merged(pages[number], before[number], entries[bounds[number]..bounds[number + 1]], patches)
  }

  claim are_in_order(pages)
  claim every cell: u64 {
    holds(content_of(pages), cell)
      == (holds(content_of(before), cell) or is_in_patches(patches, cell))
  } by {
    cell_is_in_a_page(pages, cell)
    cell_is_in_a_page(before, cell)
    entries_have_every_cell(entries, patches, cell)
    each_entry_has_a_page(before, entries, bounds, patches, pages.size, cell)
  }

  prove every number in 0..pages.size {
    pages[number].first_path == before[number].first_path
      and pages[number].is_in_order()
      and (number + 1 == pages.size or pages[number].ends_by(before[number + 1].first_path))
  } by {
    spec own = entries[bounds[number]..bounds[number + 1]]
    spec limit = before[min(number + 1, pages.size - 1)].first_path
    merged_page_keeps_its_range(pages[number], before[number], own, patches, limit)
  }
}
