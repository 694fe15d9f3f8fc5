// What the wren can walk: one of the page's own carols, or one that a player wrote.
import ./carol { Carol }
import ./composition { Composition }
import ./songbook { Song }

pub type Piece = song(Song) | written(Frozen<Composition>)

pub fn Piece.carol(self) -> read Carol {
  match self {
    :song(song) => song.carol()
    :written(composition) => composition.carol
  }
}

pub fn Piece.title(self) -> Str {
  match self {
    :song(song) => song.title
    :written(composition) => composition.draft.title
  }
}

pub fn Piece.next(self) -> Piece {
  match self {
    :song(song) => :song(song.next())
    :written(_) => :song(:silent_night)
  }
}
