# Too Many on One Core

Checks whether threads' measured demand can fit the processors they're allowed to use, and names the
overcrowded group when it can't.
