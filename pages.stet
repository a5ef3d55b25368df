// Keeps a scan's blocks in order of their paths, with no path twice.
//
// They're divided into pages, so that new blocks only disturb the pages that they fall in, and so
// that several cores can merge them at once.

import ./blocks { Packed, Place, empty_bitmap }
import ./patches { Patch }

// A page has the blocks from `first_path` up to the next page's.
pub data Page { first_path: u64 = 0, packed: Packed = Packed() }

// Where to find one of the patches' blocks.
data Entry { path: u64, patch: u32, block: u32 }

// Adds the patches' blocks. The first page has to start at path 0. A page that gets more than
// `page_size` blocks is divided.
pub fn merge(edit pages: List<Page>, patches: [Patch], page_size: Size) {
  require page_size > 0

  var entries = List<Entry>()
  entries.reserve_exact(patches.sum(patch => patch.starts.size))
  for number, patch in patches {
    for index, block in patch.packed.blocks {
      entries.push(Entry { path: block.path, patch: u32(number), block: u32(index) })
    }
  }

  entries.sort_by_int(entry => Int(entry.path))

  var bounds = List<Size>(), at: Size = 0
  for page in pages {
    while at < entries.size and entries[at].path < page.first_path { at += 1 }
    bounds.push(at)
  }

  bounds.push(entries.size)
  pages.parallel_each((number, edit page) => {
    if bounds[number] == bounds[number + 1] { return }
    page.packed = merged(page.packed, entries[bounds[number]..bounds[number + 1]], patches)
  })

  if pages.any(page => page.packed.blocks.size > page_size) {
    for page in pages.take() { push_divided(edit pages, page, page_size) }
  }
}

fn merged(page: Packed, entries: [Entry], patches: [Patch]) -> Packed {
  var out = Packed(), bitmap = empty_bitmap, place = Place {}, at: Size = 0

  // This is room for each path to be a new block of wall.
  var paths = 1
  for index in 1..entries.size { paths += Int(entries[index].path != entries[index - 1].path) }
  out.reserve_for(page, paths)
  while at < entries.size {
    path = entries[at].path
    var next = place.block
    while next < page.blocks.size and page.blocks[next].path < path { next += 1 }
    if next > place.block {
      unchanged = place
      place = page.advance(place, next)
      out.extend(page, unchanged, place)
    }

    if page.blocks.get(next)?.path == path { place = page.unpack(place, edit bitmap) }
    while at < entries.size and entries[at].path == path {
      prefetch_ahead(entries, patches, at)
      patch = patches[entries[at].patch]
      _ = patch.packed.unpack(patch.place_of(entries[at].block), edit bitmap)
      at += 1
    }

    out.push(path, edit bitmap)
  }

  out.extend(page, place, page.end())
  out.shrink_to_fit()
  out
}

// Other cores made the patches, so they're slow to arrive. An entry's start has to come first.
inline fn prefetch_ahead(entries: [Entry], patches: [Patch], at: Size) {
  if entries.get(at + 6) is some(later) { patches[later.patch].starts.prefetch(later.block) }
  soon = entries.get(at + 3) else return
  patch = patches[soon.patch]
  patch.packed.prefetch(patch.place_of(soon.block))
}

fn push_divided(edit pages: List<Page>, take page: Page, page_size: Size) {
  count = page.packed.blocks.size
  if count <= page_size {
    pages.push(page)
    return
  }

  parts = count.ceil_div(page_size)
  var from = Place {}
  for part in 0..parts {
    to = page.packed.advance(from, count * (part + 1) / parts)
    first_path = if part == 0 { page.first_path } else { page.packed.blocks[from.block].path }
    var divided = Page { first_path }
    divided.packed.extend(page.packed, from, to)
    pages.push(divided)
    from = to
  }
}
