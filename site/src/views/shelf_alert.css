p { margin-block: .75rem 0 }
