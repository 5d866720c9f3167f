// What a gown's screen says wherever it lists a bride who is set aside from it.
pub const set_aside_text = "She has been set aside for this gown."
