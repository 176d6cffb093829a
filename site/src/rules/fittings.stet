// What an agency can buy for its office.
import json { Json }

pub table Fitting | title: Str        | cost: u8 | benefit: Str {
  bicycle         | "Bicycle"         | 5        | "Ask three questions on an outing, in place of two."
  teapot          | "Good teapot"     | 9        | "Every fact from an interview costs £2 less."
  ticket          | "Reader's ticket" | 9        | "Every fact from an archive costs £2 less."
  telephone       | "Party line"      | 3        | "Overhear exactly how many future cases could use each fact."
}

pub Fitting is Json

pub const discount = 2
