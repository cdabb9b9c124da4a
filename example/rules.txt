# Rules take their turns from top to bottom. Why do invoices land in Newsletters?

Spam: if subject contains "you have won" then file Junk, stop
Bulk mail: if sender contains no-reply then label bulk
Newsletters: if label is bulk then file Newsletters, stop

# Everything from the office
Work: if sender contains @office.example
  Urgent: if label is boss then file Urgent
  Boss: if sender is dana@office.example then label boss
  Work mail: file Work

Invoices: if subject contains invoice then file Invoices
Travel: if subject contains "boarding pass" then file Travel
