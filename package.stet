stet 55 sha384:26ddffcae810c9e652173bd82c143449b901fbec22662ef3d37be99e9c436ea6b13803723d2f2c6d0cbd96cded67af8a

// The program changes no file. It has to read anywhere, because /proc links to any open file.
limits src/main.stet
  may read anything
  may run readlink -- *
  only src/folder, src/proc may use files
  only src/proc may use programs
