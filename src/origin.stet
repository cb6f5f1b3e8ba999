// Where a picture comes from, which is one page of one file.
must only panic explicitly

// `file` is the file's position in the folder. Pages are numbered from 1, and `page_count` takes in
// those of an animation that aren't shown.
pub data Origin { file: Size, name: Text, page: Int, page_count: Size, is_animation: Bool }
