1s  Moon | add the date of the eclipse
4s  Aardvark
6s  Moon | correct the date
9s  Moon | cite a source
