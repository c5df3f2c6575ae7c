expect gist("ΟΔΟΣ.AB,  Σ!") == gist("οδος.ab, σ!")
