žc¼aþå+´Ó¹ÉÅ…uN#)×ì¯«yL‡ýti°G]PîŸ