AgKaA0aBAQQCAqIB6IQBkE4AF8oE8AHJBuIVsAmRHNIY0A-lB6ICkANLECBLEiCDJaEF0A-7CbMG2ATxBvUGgAS7C-sX-ApdwwTwAYQC0RawCcoW6R3QD9YG1wOQA0gfIEgfIKolrQLQD8oKrgTYBJAIsgWABIgQhBX4CtIBpATwAcwCzBawCYcQ5CHQD-UF-gSQAz8uID0uIIsk7gnQD50LjwLYBIcJzwOABP0TqxH4CrsC7QPwAY0HzRWwCfIIqSTQD9YEgwaQAzQ5IDY5IKwh-RDQD7YLF9gEzgncAYAEihf4DPgKmgOkA_ABrAvaE7AJrQGyJdAPqwPsBpADJ0QgJ0Igmx2uF9APkwvCAtgE4QkggASbGf8H-ArlA8cC8AGLD_8QsAmfBvEk0A_0AbEHkAMYSSAaSSDyF-Mc0A-2CtsE2ATACZsCgASoGtwC-AqgBOAB8AGcEswNsAnKDe4i0A8t0AeQAwlMIAlOIMcRhCHQD58J3AbYBO0IjgSABKka1AL4Cr8Ea_AByxTPCbAJrRSxH9APlwHDB5ADBU0gBU0gwgrzI9AP2ge5CNgE6gfnBYAEoBn3B_gK
