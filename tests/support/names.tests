// The names, acronyms and styles that several files of tests share.

pub const common_acronyms: [Text] = ["API", "HTTP", "ID", "URL", "XML", "iOS", "OAuth", "UTF8"]
