# Error Group Numbers

A UDP server that gives each error message a lasting group number.
