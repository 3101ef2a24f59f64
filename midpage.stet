// Makes screen-sized pages forward and backward from any place in a long text, without laying out
// everything that comes before it.

pub module

import ./book

pub type Book = book.Book
pub type BookTooLong = book.BookTooLong
pub type Place = book.Place
pub type Span = book.Span
