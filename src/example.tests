// The rules and the mailbox in example/, for the tests that use them.
pub const rules: [u8] = embed "../example/rules.txt"
pub const mail: [u8] = embed "../example/inbox.mbox"
