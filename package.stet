stet 55 sha384:26ddffcae810c9e652173bd82c143449b901fbec22662ef3d37be99e9c436ea6b13803723d2f2c6d0cbd96cded67af8a

// All that this program may access. If its code needs more, stet check says what to add.
limits src/main.stet
  // The mailbox can be anywhere, and no narrower line covers the dot lock that has to be beside it.
  may edit anything
  only src/mailbox, src/archive may use files except files.read
  may run $--mailer *
  only src/mailer may use programs
  // An address may begin with +, which exec.any_argument refuses.
  only src/mailer may use exec.any_program
