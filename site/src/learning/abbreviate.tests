import ../helpers { library_of }

const refund = template.parse("Thank you. Your refund is approved, and the refund is on its way.")

expect abbreviation_for(refund, Library()) == ";ref"
expect abbreviation_for(refund, library_of([(";ref", "x"), (";ref2", "y")])) == ";ref3"
expect abbreviation_for(template.parse("да и нет"), Library()) == ";new"
