import ../rules/sides { Side }

pub view Badge(side: Side) {
  <span class="pin" class.blue={side == :blue} role="img" aria-label="{side.name} badge"></span>
}
