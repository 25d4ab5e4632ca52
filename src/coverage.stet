// Records which file has each block, as files are selected one at a time. It's a sorted map and not
// a BlockSet so that adding a file stays quick, in whatever order the files come.
import sorted
import ./blocks { Block, BlockSet, Span, covers }

// `file` is the file's position among the selected ones.
data Piece { span: Span, file: Size }

// Each piece is kept under its run and its last block.
pub type Coverage { pieces: sorted.SortedMap<(Int, Int), Piece> }
  claim @pieces.is_valid()
  claim every entry in @pieces.entries() { entry.key == key_of(entry.value.span) }
  claim every a in @pieces.entries() {
    every b in @pieces.entries() { a.key == b.key or not a.value.span.overlaps(b.value.span) }
  }

fn key_of(span: Span) -> (Int, Int) { (span.run, span.last) }

pub spec fn Coverage.gives(self, file: Int, block: Block) -> Bool {
  any entry in @pieces.entries() { entry.value.file == file and entry.value.span.has(block) }
}

pub spec fn Coverage.has(self, block: Block) -> Bool {
  any entry in @pieces.entries() { entry.value.span.has(block) }
}

pub fn Coverage.new() -> Coverage {
  claim every block: Block { not result.has(block) }

  Coverage { pieces: sorted.SortedMap.new() }
}

// Returns a file that already has one of these blocks.
pub fn Coverage.find_overlap(self, set: BlockSet) -> Size? {
  claim if result is some(file) {
    any block: Block { set.has(block) and @gives(file, block) }
  }

  claim if result is none {
    every block: Block { not (set.has(block) and @has(block)) }
  }

  for span in set.spans {
    if @find_overlap_of(span) is some(file) { return file }
  }

  none
}

fn Coverage.find_overlap_of(self, span: Span) -> Size? {
  claim if result is some(file) {
    any block: Block { span.has(block) and @gives(file, block) }
  }

  claim if result is none {
    every block: Block { not (span.has(block) and @has(block)) }
  }

  // Pieces don't overlap, so of those that end late enough, the first also begins first.
  var later = @pieces.iter().at_least((span.run, span.first))
  near = (try later.next()).value
  if near.span.overlaps(span) { near.file } else { none }
}

pub fn Coverage.add(edit self, file: Size, set: BlockSet) {
  proved require every block: Block { not (set.has(block) and @has(block)) }
  claim every block: Block { @has(block) == ((old self).has(block) or set.has(block)) }
  claim every other: Size {
    every block: Block {
      @gives(other, block) == ((old self).gives(other, block) or (other == file and set.has(block)))
    }
  }

  for at, span in set.spans {
    invariant every block: Block {
      @has(block) == ((old self).has(block) or covers(set.spans[..at], block))
    }

    invariant every other: Size {
      every block: Block {
        @gives(other, block)
          == ((old self).gives(other, block) or (other == file and covers(set.spans[..at], block)))
      }
    }

    @add_span(file, span)
  }
}

fn Coverage.add_span(edit self, file: Size, span: Span) {
  proved require every block: Block { not (span.has(block) and @has(block)) }
  claim every block: Block { @has(block) == ((old self).has(block) or span.has(block)) }
  claim every other: Size {
    every block: Block {
      @gives(other, block)
        == ((old self).gives(other, block) or (other == file and span.has(block)))
    }
  }

  // No piece is replaced, since one with the same key would share the span's last block.
  prove not @has(Block { run: span.run, number: span.last })
  _ = @pieces.put(key_of(span), Piece { span, file })
}

pub fn Coverage.blocks(self) -> BlockSet {
  claim every block: Block { result.has(block) == @has(block) }

  BlockSet.of(@pieces.values().map(piece => piece.span))
}
