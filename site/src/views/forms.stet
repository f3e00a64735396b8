import ../desk
import ./company_form { CompanyForm }
import ./holding_form { HoldingForm }

// Draws the form that's open, if any.
pub view Forms() {
  form = desk.form else return

  match form {
    :new_company => <CompanyForm position={none} company={none}/>
    :company(at) => <CompanyForm position={at} company={desk.group.companies.get(at)}/>
    :new_holding => <HoldingForm
      first_owner={desk.study.parent}
      first_company={desk.study.target}
      is_new={true}
    />
    :holding(owner, company) => <HoldingForm
      first_owner={owner}
      first_company={company}
      is_new={false}
    />
  }
}
