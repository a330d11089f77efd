// The two conventions are known by the colors of their badges.
pub type Side = gold | blue

pub fn Side.other(self) -> Side {
  claim result != self

  if self == :gold { :blue } else { :gold }
}

// Something that each convention has one of.
pub data BySide<T> { gold: T, blue: T }

pub fn BySide.of(self, side: Side) -> read T {
  claim identical(result, match side {
    :gold => @gold
    :blue => @blue
  })

  if side == :gold { @gold } else { @blue }
}
