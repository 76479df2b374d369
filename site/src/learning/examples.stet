// Drafts for a new visitor, so that the page has some repeated wording to notice straight away.

const refund_for_okafor = """
  Dear Mr Okafor,

  I’m sorry that the desk lamp reached you damaged. I’ve approved a refund of $48.00 for order A-2291, and it should be back on your card within five working days. There’s no need to return the desk lamp.

  Your photos were a great help.
  """

const visit_for_tomas = """
  Hi Tomás,

  Your visitor pass will be waiting at reception on Tuesday from 9:30. Please bring photo ID, and ask for Ingrid when you arrive. See you on Tuesday!
  """

const refund_for_hannah = """
  Dear Hannah,

  What a way to start in a new flat! I’m sorry that the teapot reached you damaged. I’ve approved a refund of $32.50 for order A-2304, and it should be back on your gift voucher within five working days. There’s no need to return the teapot.
  """

const visit_for_wen = """
  Hi Wen,

  Your visitor pass will be waiting at reception on Friday from 14:00. Please bring photo ID, and ask for Marcus when you arrive. See you on Friday!

  PS The north car park is closed this week.
  """

const refund_for_rossi = """
  Dear Dr Rossi,

  I’m sorry that the oak shelf reached you damaged. I’ve approved a refund of $119.00 for order B-0877, and it should be back on your card within five working days. There’s no need to return the oak shelf.

  We expect new stock in the spring.
  """

pub const example_letters = [
  refund_for_okafor,
  visit_for_tomas,
  refund_for_hannah,
  visit_for_wen,
  refund_for_rossi,
]
