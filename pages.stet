// Keeps a scan's blocks in order of their paths, with no path twice.
//
// They're divided into pages, so that new blocks only disturb the pages that they fall in, and so
// that several cores can merge them at once.

import ./blocks { Bitmap, Packed, Place, Unpacked, empty_bitmap, has_cell, holds, is_blank }
import ./patches { Patch }

part proofs/pages

// A page has the blocks from `first_path` up to the next page's.
pub data Page { first_path: u64 = 0, packed: Packed = Packed() }

// Where to find one of the patches' blocks.
data Entry { path: u64, patch: u32, block: u32 } where path < blocks.block_count

// Adds the patches' blocks. The first page has to start at path 0. A page that gets more than
// `page_size` blocks is divided.
internal fn merge(edit pages: List<Page>, patches: [Patch], page_size: Size) {
  require page_size > 0
  proved require are_in_order(pages), pages.size > 0

  claim are_in_order(pages) and pages.size > 0
  claim every cell: u64 {
    holds(content_of(pages), cell)
      == (holds(content_of(old pages), cell) or is_in_patches(patches, cell))
  }

  entries = entries_of(patches)
  bounds = bounds_of(pages, entries)
  spec before = pages
  pages.parallel_each((number, edit page) => {
    add_to_page(edit page, entries[bounds[number]..bounds[number + 1]], patches)
  })

  proof merging_each_page_is_enough(pages, before, entries, bounds, patches)
  if pages.any(page => page.packed.blocks.size > page_size) {
    pages = divided(pages.take(), page_size)
  }
}

// Returns an entry for each of the patches' blocks, in order of their paths.
fn entries_of(patches: [Patch]) -> List<Entry> {
  claim are_entries(result, patches) and lists_patches(result, patches, patches.size)

  var entries = List<Entry>()
  entries.reserve_exact(patches.sum(patch => patch.starts.size))
  for number, patch in patches {
    invariant every entry in entries { entry.is_in(patches) }

    for index, block in patch.packed.blocks {
      invariant lists_patches(entries, patches, number) and lists_blocks(entries, number, index)

      entries.push(Entry { path: block.path, patch: u32(number), block: u32(index) })
    }
  }

  entries.sort_by_int(entry => Int(entry.path))
  entries
}

// Returns where each page's entries start, and then where the last one's end.
fn bounds_of(pages: [Page], entries: [Entry]) -> List<Size> {
  proved require are_in_order(pages)

  claim terminates
  claim are_bounds(result, pages, entries)

  var bounds = List<Size>(), at: Size = 0
  for number, page in pages {
    invariant bounds.size == number and at == (bounds.last() else 0)

    while at < entries.size and entries[at].path < page.first_path {
      invariant at == 0 or entries[at - 1].path < page.first_path

      at += 1
    }

    bounds.push(at)
  }

  bounds.push(entries.size)
  bounds
}

fn add_to_page(edit page: Page, entries: [Entry], patches: [Patch]) {
  proved require are_entries(entries, patches)

  claim terminates
  claim is_merged(page, old page, entries, patches)

  if not entries.is_empty() { page.packed = merged(page.packed, entries, patches) }
}

fn merged(page: Packed, entries: [Entry], patches: [Patch]) -> Packed {
  proved require are_entries(entries, patches)

  claim terminates
  claim if is_sorted(page.content) { is_sorted(result.content) }
  claim is_union(result.content, page.content, entries, patches)

  var out = Packed(), bitmap = empty_bitmap, place = Place {}, at: Size = 0
  var paths = 1
  for index in 1..entries.size { paths += Int(entries[index].path != entries[index - 1].path) }
  out.reserve_for(page, paths)
  while at < entries.size {
    invariant at <= entries.size and is_blank(bitmap) and place.is_in(page.content)
    decreases entries.size - at

    spec (earlier, first_block, first_entry) = (out.content, place.block, at)
    path = entries[at].path
    place = copy_blocks_before(path, page, place, edit out)
    spec copied = place.block
    if page.blocks.get(place.block)?.path == path { place = page.unpack(place, edit bitmap) }
    at = unpack_same_paths(entries, at, patches, edit bitmap)
    spec added = Unpacked { path, bitmap }
    proof merges_one_path(
      earlier, added, page.content, first_block, copied, place.block, entries, first_entry, at,
      patches,
    )
    out.push(path, edit bitmap)
  }

  proof adds_the_rest(out.content, page.content, place.block, entries, patches)
  out.extend(page, place, page.end())
  out.shrink_to_fit()
  out
}

// Copies a page's blocks from some place, up to a path, and returns the place where it stopped.
inline fn copy_blocks_before(path: u64, page: Packed, from: Place, edit out: Packed) -> Place {
  proved require from.is_in(page.content)

  claim terminates
  claim from.block <= result.block and result.is_in(page.content)
  claim out.content == old out.content + page.content[from.block..result.block]
  claim every index in from.block..result.block { page.content[index].path < path }
  claim result.block == page.content.size or page.content[result.block].path >= path

  var next = from.block
  while next < page.blocks.size and page.blocks[next].path < path { next += 1 }
  if next == from.block { return from }
  to = page.advance(from, next)
  out.extend(page, from, to)
  to
}

// Adds the cells of an entry to a bitmap, along with those of the next ones that have the same
// path. Returns where those end.
inline fn unpack_same_paths(
  entries: [Entry],
  first: Size,
  patches: [Patch],
  edit bitmap: Bitmap,
) -> Size {
  proved require first < entries.size, are_entries(entries, patches)

  claim terminates
  claim is_run(entries, first, result) and not is_blank(bitmap)
  claim adds_entries(old bitmap, bitmap, entries[first].path, entries[first..result], patches)

  path = entries[first].path
  var at = first
  while at < entries.size and entries[at].path == path {
    prefetch_ahead(entries, patches, at)
    patch = patches[entries[at].patch]
    spec before = bitmap
    _ = patch.packed.unpack(patch.place_of(entries[at].block), edit bitmap)
    proof unpacks_an_entry(before, bitmap, entries[at], patches)
    at += 1
  }

  at
}

// Other cores made the patches, so they're slow to arrive. An entry's start has to come first.
inline fn prefetch_ahead(entries: [Entry], patches: [Patch], at: Size) {
  if entries.get(at + 6) is some(later) { patches[later.patch].starts.prefetch(later.block) }
  soon = entries.get(at + 3) else return
  patch = patches[soon.patch]
  patch.packed.prefetch(patch.place_of(soon.block))
}

fn divided(take pages: List<Page>, page_size: Size) -> List<Page> {
  proved require are_in_order(pages), pages.size > 0, page_size > 0

  claim are_in_order(result) and result.size > 0 and content_of(result) == content_of(pages)

  var smaller = List<Page>()
  for number, page in take pages {
    invariant smaller.size >= number
      and (number == (old pages).size or can_follow(smaller, (old pages)[number].first_path))

    push_divided(edit smaller, page, page_size)
  }

  smaller
}

fn push_divided(edit pages: List<Page>, take page: Page, page_size: Size) {
  proved require are_in_order(pages),
    page.is_in_order(),
    can_follow(pages, page.first_path),
    page_size > 0

  claim are_in_order(pages) and pages.size > old pages.size
  claim content_of(pages) == content_of(old pages) + page.packed.content
  claim every path: u64 {
    if page.ends_by(path) { can_follow(pages, path) }
  }

  spec content = page.packed.content
  count = page.packed.blocks.size
  if count <= page_size {
    pages.push(page)
    return
  }

  parts = count.ceil_div(page_size)
  var from = Place {}
  for part in 0..parts {
    invariant from.is_in(content)
      and from.block == count * part / parts
      and pages.size == old pages.size + part
    invariant are_in_order(pages)
      and content_of(pages) == content_of(old pages) + content[..from.block]
    invariant every path: u64 {
      if part > 0 and path >= page.first_path and is_below(content[..from.block], path) {
        can_follow(pages, path)
      }
    }

    to = page.packed.advance(from, count * (part + 1) / parts)
    first_path = if part == 0 { page.first_path } else { page.packed.blocks[from.block].path }
    var piece = Page { first_path }
    piece.packed.extend(page.packed, from, to)
    pages.push(piece)
    from = to
  }
}
