// An example for the form. It's served, and not part of the page, since reviewers can read the
// page's code and may be asked to judge these ads.
import server/backend { Staff }
import ../share/ads { Identity }
import ../share/ranking_reader { read_list }
import ./contests { Proposal }

export query proposal(_analyst: Staff) -> Proposal {
  Proposal {
    search: "part-time bookkeeper in Leeds",
    note: "Has five years' experience, can work up to three days a week, and is happy to work remotely.",
    old_name: "Keyword match",
    new_name: "Semantic match",
    old_ads,
    new_ads,
  }
}

pub fn has_ad(identity: Identity) -> Bool { identities.has(identity) }

const identities: List<Identity> = identities_in(old_ads) + identities_in(new_ads)

fn identities_in(ranking: Str) -> List<Identity> {
  (read_list(ranking) catch _ { panic("the example can be read") }).map(ad => ad.identity())
}

const old_ads = """
  Part-time Barista | Bean & Ledger | Leeds | Serve coffee in our bookshop café, on three mornings a week. £12.40 an hour.
  Bookkeeper | Aire Valley Joinery | Leeds | Keep the ledgers and file VAT returns for a family workshop. 20 hours a week, on days that suit you.
  Senior Bookkeeper | Hartley & Moss | Leeds | Lead a team of four in a busy practice. Full time, in the office. £36,000.
  Part-time Accounts Assistant | Kirkstall Motors | Leeds | Match invoices and reconcile the bank, on Mondays and Thursdays.
  Bookkeeper | Thames Lettings | London | Look after client accounts, three days a week in our Putney office.
  Library Assistant | City Libraries | Leeds | Shelve books and help readers. Part time, including Saturdays.
  Payroll Clerk | Northern Care Homes | Bradford | Run the monthly payroll for 140 staff. 22 hours a week.
  Finance Officer | Headingley Community Trust | Leeds | Keep a small charity's books and report to its trustees. Two days a week, £31,000 pro rata.
  Trainee Bookkeeper | Calder Accountants | Wakefield | A full-time apprenticeship for a school leaver.
  Xero Bookkeeper | Cloudsum | Remote | Look after a dozen small businesses from home. 15 to 20 hours a week, £19 an hour.
  """

const new_ads = """
  Finance Officer | Headingley Community Trust | Leeds
  Bookkeeper | Aire Valley Joinery | Leeds
  Financial Controller | Pennine Foods | Leeds | Own the accounts of a £40m manufacturer. Full time, for a chartered accountant.
  Xero Bookkeeper | Cloudsum | Remote
  Part-time Accounts Assistant | Kirkstall Motors | Leeds
  School Finance Assistant | Roundhay Primary | Leeds | Handle orders, invoices and the school fund. 18 hours a week, in term time.
  Senior Bookkeeper | Hartley & Moss | Leeds
  Credit Controller | Whitehall Print | Leeds | Chase overdue accounts by phone. Full time.
  Payroll Clerk | Northern Care Homes | Bradford
  Bookkeeper | Thames Lettings | London
  """
