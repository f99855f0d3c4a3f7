stet 55 sha384:26ddffcae810c9e652173bd82c143449b901fbec22662ef3d37be99e9c436ea6b13803723d2f2c6d0cbd96cded67af8a

// The program changes no file but the history. It has to read anywhere, because /proc links to any
// open file.
limits src/main.stet
  may read anything
  may edit $--history
  may run readlink -- *
  only src/folder, src/history_file, src/proc may use files.read
  only src/history_file may use files except files.read
  only src/proc may use programs
