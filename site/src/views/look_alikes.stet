// This is told nothing about the round, so its words can't hint at whether it has a look-alike.
pub view LookAlikeWarning() {
  <p class="look-alikes">
    "Beware of look-alikes. Only the guest with the wrong badge fits the other crowd in every habit, "
    "told or not. Others may fit it in some."
  </p>
}
