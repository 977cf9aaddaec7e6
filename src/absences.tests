import ./requests_helpers { all_of, dates_asked, day_in_2027, findings_in, one_of }

const ways_to_be_away = """
  I'm away | I am on holiday | I'm on holiday | we're on our holidays | Jo is on leave | we're closed
  Office Closed | I'll be out of the office | I'm out of office | I'm on annual leave
  I'm away on business | I'm away from my desk | we're closed for two weeks | I'M ON HOLIDAY
  """

test "the start of an absence is read as the day of one is, wherever it's mentioned" {
  absence = one_of(ways_to_be_away)
  for layout in all_of("""
    Add AB12 CDE_, #. | Add AB12 CDE_ as #. | Add AB12 CDE_ (#). | Add AB12 CDE_ - #.
    #, so please add AB12 CDE_. | Add AB12 CDE_. #. | Add AB12 CDE_. #, so Jo will cover this.
    #, so please action this. Add AB12 CDE_. | Add the van_. Its reg is AB12 CDE and #.
    """) {
    for own in ["", " today", " on 1 February", " from 1 February"] {
      for day in ["5 March", "Monday", "5 March to 12 March"] {
        body = layout.replace("_", own).replace("#", "{absence} from {day}")
        model = layout.replace("_", own).replace("#", "I'm away on {day}")
        expect (body, dates_asked(body)) == (body, dates_asked(model))
        on_day = layout.replace("_", own).replace("#", "{absence} on {day}")
        expect (on_day, dates_asked(on_day)) == (on_day, dates_asked(model))
        expect (body, findings_in(body).doubts.size) == (body, findings_in(on_day).doubts.size)
      }
    }
  }
}

test "a request's own \"from\" still starts it, whatever is said of an absence" {
  body = one_of("""
    Add AB12 CDE straight away from 5 March | Add Jo for our holiday from 5 March
    Add Al and Jo Holiday from 5 March | I'm away, so please add Jo from 5 March
    As I'm away in Spain please add Jo from 5 March | Add Jo. We need holiday cover from 5 March.
    Add Jo. I'm away on business so cover should run from 5 March.
    Add Jo. I'm away from 1 February, so this should start from 5 March.
    Add Jo as I'm away, from 5 March
    """)
  expect dates_asked(body) == [day_in_2027(3, 5)]
}
